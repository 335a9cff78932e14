import scheduling/identity { Submission }
import ./samples { closure, file, first_plan, next_plan }

test "a plan with every kind of line" {
  (m1, m2, m3) = (file("M1", 0, 0), file("M2", 30, 30), file("M3", 60, 200))
  typo = Submission { name: "typo.txt", digest: "?", reading: :problem("length is missing") }
  files = [m1, m3, file("SN", 60, 60, 9), file("M4", 340, 350), typo]
  expect plan_text(next_plan(first_plan([m1, m2, m3]), files, 40)) == """
    Plan as of 1970-01-01 00:40:00 UTC
    Twilight at 1970-01-01 06:00:00 UTC

    Scheduled:
    START     END       FILE    TARGET  PRIORITY  NOTE
    00:00:00  00:30:00  m1.txt  M1      1         over
    00:30:00  01:00:00  m2.txt  M2      1         running, withdrawn after it started
    01:00:00  01:30:00  sn.txt  SN      9
    01:30:00  02:00:00  m3.txt  M3      1         moved to make room for sn.txt

    Unscheduled:
    FILE    TARGET  PRIORITY  WHY
    m4.txt  M4      1         it wouldn't end before twilight

    Not taken:
    FILE      WHY
    typo.txt  length is missing

    """
}

test "an empty plan says so" {
  expect plan_text(first_plan([])).ends_with("\nScheduled: none\n\nUnscheduled: none\n")
}

test "a name can't add a line or an escape sequence" {
  text = plan_text(first_plan([file("a\nb\u{1b}[2J", 0, 0)]))
  expect text.lines().size == plan_text(first_plan([file("a", 0, 0)])).lines().size
  expect not text.contains("\u{1b}")
}

test "one huge target doesn't widen every row" {
  others = List.filled_by(20, n => file("B{n}", 0, 300))
  huge = Submission { ..file("x".repeat(100_000), 0, 300), name: "huge.txt" }
  text = plan_text(first_plan(each(others + [huge], [huge] + others)))
  expect text.size < 10_000 and text.contains(" {"x".repeat(300)}… ")
}

test "the longest path is shown whole" {
  name = "{"d".repeat(255)}/{"f".repeat(255)}"
  rival = Submission { ..file("B", 60, 60), name }
  text = plan_text(next_plan(first_plan([file("A", 60, 200)]), [file("A", 60, 200), rival], 0))
  expect text.contains(" {name}  B ") and text.contains("to make room for {name}\n")
}

test "whatever its cells hold, a table takes under 1,900 bytes for each, or 1,100 for a target" (
  cells: [(Text, u8); 6],
  are_targets: Bool,
) {
  texts = cells.map(((text, copies)) => text.first_bytes(20).repeat(copies))
  rows = texts.chunks(3)
    .map(row => if are_targets { row.map(text => shortened(text)) } else { copy row })
  lines = columns(rows).lines()
  expect lines.size == rows.size
    and lines.all(line => line.size < 3 * if are_targets { 1100 } else { 1900 })
}

// The first words of each row in one of the plan's tables.
fn rows_under(text: Str, title: Str, count: Size) -> List<Text> {
  table_text =
    text.split_text("\n\n").first_where(part => part.starts_with(title)) else panic("no {title}")
  table_text.lines()
    .filter(line => not line.starts_with(title) and not line.contains("FILE"))
    .map(line => line.words().list().first_items(count).join(" "))
}

test "every block of a plan has one row, in the right table" (
  wishes: List<(u8, u8, u8)>,
  kept: u8,
  minute: u8,
) {
  files = List.filled_by(min(wishes.size, 16), n => {
    (earliest, slack, priority) = wishes[n]
    file("B{n}", u16(earliest) * 2, u16(earliest) * 2 + slack, priority)
  })

  plan = next_plan(first_plan(files), files.last_items(kept), minute)
  text = plan_text(plan)
  expect rows_under(text, "Scheduled:", 3)
    == plan.entries
      .filter_map(entry => {
        start = try entry.start
        "{times.clock(start)} {times.clock(Second(start + 1800))} {entry.name}"
      })
      .sorted()
  expect rows_under(text, "Unscheduled:", 1)
    == plan.entries.filter(entry => entry.start is none).map(entry => copy entry.name)
}

test reason {
  :submitted        => "newly submitted"
  :edited           => "its file was edited"
  :twilight_changed => "twilight was changed"
  :window_closed    => "too late for its latest start"
}

test "a plan with closures, and a mistake in their file" {
  (m1, m2, m3, m4) =
    (file("M1", 0, 0), file("M2", 30, 30), file("M3", 60, 200), file("M4", 300, 310))
  all = [
    closure(25, 42, "fog"),
    closure(40, 45),
    closure(70, 100),
    closure(290, none, "rain, then ice"),
  ]
  dome = Dome { closures: all, problem: "it's empty" }
  expect plan_text(next_plan(first_plan([m1, m2, m3, m4]), [m1, m3, m4], 40, dome)) == """
    Plan as of 1970-01-01 00:40:00 UTC
    Twilight at 1970-01-01 06:00:00 UTC

    Trouble with closed.txt: it's empty; its last good version stands

    Dome closed:
    FROM                 UNTIL                WHY
    1970-01-01 00:25:00  1970-01-01 00:42:00  fog
    1970-01-01 00:40:00  1970-01-01 00:45:00  rain
    1970-01-01 01:10:00  1970-01-01 01:40:00  rain
    1970-01-01 04:50:00  further notice       rain, then ice

    Scheduled:
    START     END       FILE    TARGET  PRIORITY  NOTE
    00:00:00  00:30:00  m1.txt  M1      1         over, dome closed for 00:05:00 of it
    00:30:00  01:00:00  m2.txt  M2      1         running, withdrawn after it started, dome closed for 00:15:00 of it
    01:40:00  02:10:00  m3.txt  M3      1         the dome is closed

    Unscheduled:
    FILE    TARGET  PRIORITY  WHY
    m4.txt  M4      1         the dome is closed

    """
}

test "a mistake with no closures to fall back on says so" {
  text = plan_text(next_plan(first_plan([]), [], 0, Dome { problem: "it's empty" }))
  expect text.contains("it's empty; no closure is in force\n\nScheduled: none\n")
}

test interruption {
  1      => "dome closed for 00:00:01 of it"
  3_723  => "dome closed for 01:02:03 of it"
  90_000 => "dome closed for 25:00:00 of it"
}
