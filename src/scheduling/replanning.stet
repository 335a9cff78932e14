// Makes the next plan from the last one and the files that are in the folder now.
pub module

part proofs/replanning

import model/closures { ClosedTime, Dome }
import model/times { Second }
import ./identity { Submission }
import ./ownership { Folder }
import ./plans { Draft, Entry, Plan, Reason, Rejected }
import ./priorities { Arrangement, Request }
import ./timelines { Job }

// No block is added at, or brought forward to, less than `notice` seconds from now.
pub data Night { twilight: Second, notice: Second, dome: Dome = Dome {} }

// The operator has moved twilight to before the end of a block that has started.
pub data TwilightTooEarly { name: Text }

// A block's entry as the folder now has it, still with its start in the old plan.
data Tracked { entry: Entry, status: Status }
type Status = new | edited | unchanged

spec fn folder_after(plan: Plan, files: [Submission]) -> Folder {
  Folder { entries: plan.entries, rejected: plan.rejected, files }
}

spec fn is_cut_short(entry: Entry, night: Night, as_of: Second) -> Bool {
  entry.start is some(start) and start < as_of and start + entry.block.length >= night.twilight
}

// `unread` has the files whose names look temporary.
pub fn replan(
  previous: Plan,
  submissions: [Submission],
  night: Night,
  now: Second,
  unread: [Text] = [],
) -> Plan fails TwilightTooEarly {
  proved require ownership.is_listing(submissions), ownership.are_apart(submissions, unread)
  claim if succeeds { plans.keeps_the_past(previous, result) }
  claim if succeeds { result.twilight == night.twilight and result.as_of >= now }
  claim if succeeds { result.dome == night.dome }

  // Nothing in the folder can make it fail.
  claim if fails {
    any was in previous.entries { is_cut_short(was, night, max(now, previous.as_of)) }
  }

  // No block goes missing, or changes hands.
  claim if succeeds {
    plans.lists_the_folder(result.entries, result.rejected, submissions, result.as_of)
  }

  claim if succeeds {
    folder_after(previous, submissions).keeps_owners(result.entries, result.as_of)
  }

  claim if succeeds {
    folder_after(previous, submissions).invents_no_block(result.entries)
  }

  // A block can only be put back as it started, and where it was.
  claim if succeeds {
    folder_after(previous, submissions).remembers_starts(result.entries, result.as_of)
      and folder_after(previous, submissions).remembers_folders(result.entries)
  }

  // A file that wasn't read is listed as not taken, and neither gets a block nor keeps one.
  claim if succeeds {
    every name in unread {
      result.rejected.any(listed => listed.name == name)
        and every entry in result.entries { not plans.is_block_of(entry, name) }
    }
  }

  // The next replan can tell which files have changed since this one.
  claim if succeeds { folder_after(result, submissions).is_recorded() }
  claim if succeeds {
    every listed in result.rejected {
      unread.has(listed.name) or any file in submissions { file.name == listed.name }
    }
  }

  as_of = max(now, previous.as_of)  // The clock may have been set back.
  (tracked, rejected) = track(previous, submissions, as_of)
  entries = place(tracked, night, as_of, night.twilight != previous.twilight)
  proof placing_keeps_track(
    folder_after(previous, submissions),
    entries_of(tracked),
    entries,
    rejected,
    as_of,
  )
  draft = Draft {
    twilight: night.twilight,
    as_of,
    entries,
    rejected: with_unread(rejected, unread),
    dome: night.dome,
  }

  previous.followed_by(draft, submissions) catch rule {
    panic("the scheduler broke a rule: {rule}")
  }
}

fn with_unread(rejected: [Rejected], unread: [Text]) -> List<Rejected> {
  claim every listed in rejected { result.has(listed) }
  claim every name in unread { result.any(listed => listed.name == name) }
  claim every listed in result { rejected.has(listed) or unread.has(listed.name) }

  problem = "its name looks temporary, so it wasn't read: rename it"
  rejected + unread.map(name => Rejected { name, problem })
}

// A rename makes no difference to the next plan, apart from the name. That may be in a reason too.
pub proof fn renaming_changes_only_the_name(
  earlier: Plan,
  first_night: Night,
  first_now: Second,
  files: [Submission],
  renamed: [Submission],
  from: Text,
  to: Text,
  night: Night,
  now: Second,
  unread: [Text],
) {
  require ownership.is_listing(files), ownership.is_listing(renamed)
  require ownership.are_apart(files, unread), ownership.are_apart(renamed, unread)
  require ownership.is_renaming(files, renamed, from, to)
  claim if replan(earlier, files, first_night, first_now, unread) returns plan
      and replan(plan, files, night, now, unread) returns without
      and replan(plan, renamed, night, now, unread) returns after {
    ownership.differ_by_rename(without.entries, after.entries, from, to)
  }

  if replan(earlier, files, first_night, first_now, unread) returns plan {
    replanning_ignores_names(plan, files, renamed, from, to, night, now, unread)
  }
}

// Gives each block that hasn't started its new start, or none, and the reason.
fn place(tracked: [Tracked], night: Night, as_of: Second, is_twilight_new: Bool) -> List<Entry> {
  claim if fails {
    any one in tracked { is_cut_short(one.entry, night, as_of) }
  }

  claim if succeeds { is_placing_of(result, entries_of(tracked), as_of) }
  claim if succeeds {
    Limits(tracked, night, as_of) returns limits
      and limits.requests(tracked) returns _
      and priorities.arrange(limits.requests(tracked), limits.closed) returns _
      and every i in 0..tracked.size {
        is_placed(
          result[i],
          tracked[i],
          limits,
          priorities.arrange(limits.requests(tracked), limits.closed),
          is_twilight_new,
        )
      }
  }

  limits = Limits(tracked, night, as_of)
  arrangement = priorities.arrange(limits.requests(tracked), limits.closed)
  names = Map.of(tracked, one => (one.entry.id, copy one.entry.name))
  tracked.map(one => {
    if one.entry.starts_before(as_of) { return copy one.entry }
    start = arrangement.starts.get(one.entry.id).map(second => Second(second))
    rival = arrangement.gave_way_to.get(one.entry.id).map(id => copy names[id])
    reason = limits.reason(one, start, rival, is_twilight_new)
    Entry { ..one.entry, start, reason }
  })
}

// Brings the entries up to date with the folder. They stay in order of arrival.
fn track(
  previous: Plan,
  submissions: [Submission],
  as_of: Second,
) -> (List<Tracked>, List<Rejected>) {
  proved require ownership.is_listing(submissions)
  claim keeps_track(folder_after(previous, submissions), entries_of(result.0), result.1, as_of)
  claim has_only_old_starts(result.0, previous.entries, as_of)
  claim every listed in result.1 {
    any file in submissions { file.name == listed.name }
  }

  claim if is_only_renamed(folder_after(previous, submissions), as_of) {
    has_only_new_names(result.0, folder_after(previous, submissions), as_of)
  }

  entries = previous.entries
  var tracked = entries.map(entry => Tracked {
    entry: Entry { ..entry, is_withdrawn: true },
    status: :unchanged,
  })

  var rejected = List<Rejected>()
  var last_id = entries.map(entry => entry.id).max() else 0
  matches = identity.match_files(entries, previous.rejected, submissions, as_of)
  for position, found in matches {
    invariant has_old_blocks(tracked, entries, submissions, matches, position, as_of)
    invariant has_new_blocks(tracked, entries.size, submissions, matches, position)
    invariant has_rejected(rejected, submissions, matches, position)
    invariant has_only_old_starts(tracked, entries, as_of)
    invariant has_rising_ids(tracked), every one in tracked { one.entry.id <= last_id }

    Submission { name, digest, reading, .. } = submissions[position]
    if found is some(index) {
      if tracked[index].update(submissions[position], as_of) is some(problem) {
        rejected.push(Rejected { name, problem })
      }
    } else {
      match reading {
        :block(block) => {
          last_id += 1
          entry = Entry {
            id: last_id,
            name,
            digest: digest else panic("a block has been read"),
            block,
          }

          tracked.push(Tracked { entry, status: :new })
        }
        :problem(problem) => rejected.push(Rejected { name, problem, digest })
      }
    }
  }

  spec all = tracked
  proof matching_keeps_track(folder_after(previous, submissions), matches, tracked, rejected, as_of)
  proof matching_follows_renames(folder_after(previous, submissions), matches, tracked, as_of)
  tracked.retain(one => not one.entry.is_withdrawn or one.entry.starts_before(as_of))
  proof dropping_keeps_track(
    folder_after(previous, submissions),
    entries_of(all),
    entries_of(tracked),
    rejected,
    as_of,
  )
  (tracked, rejected)
}

// Takes in what the block's file says now, or returns why that's being ignored.
fn Tracked.update(edit self, submission: Submission, as_of: Second) -> Text? {
  claim is_update(@entry, old @entry, submission, as_of)
  claim @status == if @entry.block == old @entry.block { old @status } else { :edited }
  claim result is not none or ownership.is_valid(submission)

  at_start = @entry.digest_at_start()
  @entry.is_withdrawn = false
  @entry.name = submission.name
  @entry.last_good_digest = if submission.reading is :block(_) {
    none
  } else {
    @entry.good_digest()
  }

  if submission.digest is some(digest) { @entry.digest = digest }
  if @entry.starts_before(as_of) and @entry.good_digest() != at_start {
    @entry.started_digest = at_start
  }

  match submission.reading {
    :problem(problem) => submission.old_problem else "{problem}; its last good version stands"
    :block(block) if block == @entry.block => submission.old_problem
    :block(_) if @entry.starts_before(as_of) => "it has already started, so the edit is ignored"
    :block(block) => {
      @entry.block = block
      @status = :edited
      none
    }
  }
}

// What's left of the night. A block that's running holds the telescope until `busy_until`.
data Limits {
  as_of: Second,
  busy_until: Second,
  opening: Int,
  twilight: Second,
  closed: ClosedTime,
}

fn Limits.new(tracked: [Tracked], night: Night, as_of: Second) -> Limits fails TwilightTooEarly {
  claim if fails {
    any one in tracked { is_cut_short(one.entry, night, as_of) }
  }

  claim if succeeds { are_limits_of(result, tracked, night, as_of) }

  var busy_until = as_of
  for one in tracked {
    if one.entry.start is some(start) and start < as_of {
      end = start + one.entry.block.length
      if end >= night.twilight { fail TwilightTooEarly { name: one.entry.name } }
      busy_until = max(busy_until, end)
    }
  }

  closed = ClosedTime(night.dome.closures)
  Limits { as_of, busy_until, opening: as_of + night.notice, twilight: night.twilight, closed }
}

// The first and last starts that a block could still have, with no other blocks in its way. One
// that's already due before the opening may stay there.
fn Limits.window(self, entry: Entry) -> (Int, Int) {
  soonest = min(@opening, entry.start else @opening)
  (max(soonest, entry.block.earliest), min(entry.block.latest, @twilight - 1 - entry.block.length))
}

fn Limits.obstacle(self, entry: Entry) -> Reason? {
  (first, last) = @window(entry)
  if first > entry.block.latest { return :window_closed }
  if first > last { return :too_near_twilight }
  if @closed.first_clear_start(first, entry.block.length) > last { return :dome_closed(none) }
  if @busy_until > last { return :no_room }
  none
}

fn Limits.requests(self, tracked: [Tracked]) -> List<Request> {
  tracked.filter_map(one => @request_for(one))
}

fn Limits.request_for(self, tracked: Tracked) -> Request? {
  Entry { id, block, start, .. } = tracked.entry
  if tracked.entry.starts_before(@as_of) or @obstacle(tracked.entry) is not none { return none }
  (first, last) = @window(tracked.entry)
  job = Job {
    id,
    length: block.length,
    earliest: Second(max(first, @busy_until)),
    latest: Second(last),
    home: start,
  }

  Request { job, priority: block.priority }
}

fn Limits.reason(
  self,
  tracked: Tracked,
  start: Second?,
  rival: Text?,
  is_twilight_new: Bool,
) -> Reason {
  obstacle = @obstacle(tracked.entry)
  if obstacle is none | some(:dome_closed(_))
      and @lost_start(tracked, start) is some(lost)
      and @closed.seconds_within(lost, lost + tracked.entry.block.length) > 0 {
    return :dome_closed(lost)
  }

  obstacle else reason_for(tracked, start, rival, is_twilight_new)
}

// The start that a closure may have cost the block: the one that it had, if that's still in its
// window, or else the one that it lost to a closure earlier, if it's still waiting for another.
fn Limits.lost_start(self, tracked: Tracked, start: Second?) -> Second? {
  if tracked.entry.start is some(old_start) {
    (first, last) = @window(tracked.entry)
    return if first <= old_start <= last { old_start } else { none }
  }

  :dome_closed(lost) = tracked.entry.reason else return none
  if start is none and tracked.status is :unchanged { lost } else { none }
}

fn reason_for(tracked: Tracked, start: Second?, rival: Text?, is_twilight_new: Bool) -> Reason {
  was = tracked.entry
  is_still_displaced = was.reason is :gave_way_to(_) and tracked.status is :unchanged
  if start == was.start and (start is not none or is_still_displaced) { return was.reason }

  if was.start is not none and rival is some(name) { return :gave_way_to(name) }
  if start is none { return :no_room }
  match tracked.status {
    :new => :submitted
    :edited => :edited
    :unchanged if is_twilight_new => :twilight_changed
    :unchanged => :room_opened
  }
}
