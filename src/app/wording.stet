// The plan in the operator's words.
import unicode
import model/closures { ClosedTime, Closure, Dome }
import model/times { Second }
import scheduling/plans { Entry, Plan, Reason, Rejected }

pub fn reason(why: Reason) -> Text {
  match why {
    :submitted => "newly submitted"
    :edited => "its file was edited"
    :twilight_changed => "twilight was changed"
    :room_opened => "room opened up"
    :gave_way_to(name) => "to make room for {name}"
    :no_room => "no room in its window"
    :window_closed => "too late for its latest start"
    :too_near_twilight => "it wouldn't end before twilight"
    :dome_closed(_) => "the dome is closed"
  }
}

pub fn interruption(seconds: Int) -> Text {
  (hours, minutes) = (seconds / 3600, seconds / 60 % 60)
  "dome closed for {hours.zero_pad(2)}:{minutes.zero_pad(2)}:{(seconds % 60).zero_pad(2)} of it"
}

pub fn until(closure: Closure) -> Text {
  closure.until.map(times.date_and_clock) else "further notice"
}

// What's wrong with closed.txt, and what's being followed meanwhile.
pub fn complaint(dome: Dome) -> Text? {
  problem = try dome.problem
  if dome.closures.is_empty() {
    "{problem}; no closure is in force"
  } else {
    "{problem}; its last good version stands"
  }
}

// Tables show control characters as U+FFFD, so a file's name or target can't forge a line.
pub fn columns(rows: [List<Text>]) -> Text {
  unicode.format_table(rows.map(row => row.map(cell => cut_short(cell, max_cell_bytes))), [])
}

// Every row is padded to the widest cell. This has room for a reason with the longest file name, in
// a subfolder with the longest name.
const max_cell_bytes = 300 + 256

// For a target or a closure's why, which may be of any length.
pub fn shortened(words: Str) -> Text { cut_short(words, 300) }

fn cut_short(text: Str, max_bytes: Size) -> Text {
  if text.size <= max_bytes { copy text } else { "{text.first_bytes(max_bytes)}…" }
}

pub fn plan_text(plan: Plan) -> Text {
  var text = "Plan as of {times.date_and_clock(plan.as_of)} UTC\n"
  text.add("Twilight at {times.date_and_clock(plan.twilight)} UTC\n")

  if complaint(plan.dome) is some(words) {
    text.add("\nTrouble with {closures.file_name}: {words}\n")
  }

  if not plan.dome.closures.is_empty() {
    text.add(section("Dome closed", ["FROM", "UNTIL", "WHY"], plan.dome.closures.map(closure_row)))
  }

  closed = ClosedTime(plan.dome.closures)
  scheduled = plan.entries
    .sorted_by(entry => entry.start else 0)
    .filter_map(entry => scheduled_row(entry, plan.as_of, closed))
  text.add(section("Scheduled", ["START", "END", "FILE", "TARGET", "PRIORITY", "NOTE"], scheduled))

  unscheduled = plan.entries.filter(entry => entry.start is none).map(unscheduled_row)
  text.add(section("Unscheduled", ["FILE", "TARGET", "PRIORITY", "WHY"], unscheduled))

  if not plan.rejected.is_empty() {
    rejected = plan.rejected.sorted_by(file => file.name[..]).map(rejected_row)
    text.add(section("Not taken", ["FILE", "WHY"], rejected))
  }

  text
}

fn section(title: Str, header: List<Text>, rows: List<List<Text>>) -> Text {
  if rows.is_empty() { "\n{title}: none\n" } else { "\n{title}:\n{columns([header] + rows)}" }
}

fn closure_row(closure: Closure) -> List<Text> {
  [times.date_and_clock(closure.from), until(closure), shortened(closure.why)]
}

fn scheduled_row(entry: Entry, as_of: Second, closed: ClosedTime) -> List<Text>? {
  start = try entry.start
  end = Second(start + entry.block.length)
  progress = if start >= as_of {
    upcoming_note(entry.reason)
  } else if end > as_of {
    "running"
  } else {
    "over"
  }

  var note = if entry.is_withdrawn { "{progress}, withdrawn after it started" } else { progress }
  lost = entry.seconds_closed(closed)
  if lost > 0 { note.add(", {interruption(lost)}") }
  [
    times.clock(start),
    times.clock(end),
    entry.name,
    shortened(entry.block.target),
    "{entry.block.priority}",
    note,
  ]
}

fn upcoming_note(why: Reason) -> Text {
  match why {
    :submitted => ""
    :gave_way_to(_) => "moved {reason(why)}"
    else => reason(why)
  }
}

fn unscheduled_row(entry: Entry) -> List<Text> {
  [entry.name, shortened(entry.block.target), "{entry.block.priority}", reason(entry.reason)]
}

fn rejected_row(file: Rejected) -> List<Text> { [file.name, file.problem] }
