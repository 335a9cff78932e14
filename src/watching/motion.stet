// Judges whether any block's file is on the move, so that a listing doesn't pass for a withdrawal
// or a copy. There are four signs, and each catches something that the others miss:
//
// 1. `is_any_missing`: a block's name has just gone. An editor may be about to save under it, even
//    if the old contents are safe in a backup that has been there for a while.
// 2. `has_any_left_meanwhile`: Linux reported a rename or a removal during the listing. The listing
//    may look right, and already be out of date.
// 3. `has_count_changed`: two listings in a row have a block's contents a different number of
//    times, and some change wasn't reported. Then the listings are all that there is to go by.
// 4. `Trails.has_any_moved`: a block's contents have just been lost or copied, under whatever name.
//    Only this follows a file whose old name has been taken, or has had its quiet time.
//
// A folder that has rested only needs the first.
import unix
import model/file_names { own_name, subfolder_with_slash }
import ./inbox { quiet_time }
import ./listing { Listing }
import ./looks { Look, Mark }
import ./reports { LastReports, Renames, is_departure, name_in }
import ./trails { Omissions, Trails }

// One try at listing the folder, and what was going on around it.
internal data Attempt {
  listed: Listing,
  began: MonotonicTime,          // Before any rest.
  has_rested: Bool,              // Nothing was reported for the quiet time before the listing.
  earlier: Look,                 // The look before this one.
  meanwhile: List<unix.Change>,  // What was reported during the listing, or just after it.
  reported: LastReports,
  was_all_reported: Bool,  // Each difference from `earlier` was reported.
}

// Whatever changed after this hasn't had its quiet time.
fn Attempt.lately(self) -> MonotonicTime { @began - quiet_time }

internal type Motion {
  block_names: Set<Text> = Set(),
  block_marks: Set<Mark> = Set(),  // What was last seen under those names before the wait began.
  gone_since: Map<Text, MonotonicTime> = Map(),  // For each block's name that the listings lack.
  missing: Set<Text> = Set(),  // Those that haven't yet been gone for the quiet time.
  trails: Trails = Trails(),
  followed_count: Int = 0,  // How many of the reports `trails` has had.
}

internal fn Motion.new() -> Motion { Motion {} }

// Begins a wait for the files in `expected`, which has each block's name and digest.
internal fn Motion.begin(edit self, expected: Map<Text, Text>, last_look: Look) {
  block_names = Set.of(expected.keys())
  kept = replace(edit @trails, Trails())
  self = Motion { block_marks: last_look.marks_of(block_names), block_names, trails: kept }
  @trails.begin(expected)
}

// `changes` has all of this wait's reports so far.
internal fn Motion.follow(edit self, changes: [unix.Change], now: MonotonicTime) {
  @trails.follow(changes[@followed_count..], now)
  @followed_count = changes.size
}

// `look` is what the attempt found, here and below.
internal fn Motion.take_in(edit self, attempt: Attempt, look: Look, now: MonotonicTime) {
  @gone_since = @absences(attempt, now)
  @missing = Set.of(@gone_since.filter((_, since) => since > attempt.lately()).keys())
  @trails.find_in(look, now)
}

// Since when each block's name that isn't in the listing has been gone without a break. One whose
// subfolder can't be listed hasn't gone.
fn Motion.absences(self, attempt: Attempt, now: MonotonicTime) -> Map<Text, MonotonicTime> {
  listed = Set.of(attempt.listed.items.map(item => copy item.name))
  var gone = @block_names.keys()
    .filter(name => not listed.has(name) and not listed.has(subfolder_with_slash(name)))

  // One that was reported gone before the rest began has had its quiet time.
  if attempt.has_rested { gone.retain(name => not attempt.reported.has_gone(name)) }

  changed = Set.of(attempt.meanwhile.map(name_in))
  Map.of(gone, name => {
    since = if changed.has(name) { none } else { @gone_since.get(name) }
    (copy name, since else now)
  })
}

internal fn Motion.is_any_on_the_move(
  self,
  attempt: Attempt,
  look: Look,
  changes: [unix.Change],
) -> Bool {
  @is_any_missing()
    or @has_any_left_meanwhile(attempt, changes)
    or @has_count_changed(attempt, look)
    or @trails.has_any_moved(attempt.lately(), look, attempt.meanwhile)
}

internal fn Motion.is_any_missing(self) -> Bool { not @missing.is_empty() }

// A file that's renamed during a listing may be missed under both of its names. If it isn't a
// block's, the next listing is soon enough for it.
fn Motion.has_any_left_meanwhile(self, attempt: Attempt, changes: [unix.Change]) -> Bool {
  possible = @possible_names(changes)
  attempt.meanwhile.any(change => {
    change.kind is :events_lost or (is_departure(change.kind) and possible.has(name_in(change)))
  })
}

// Every name that a block's file may have had during this wait, and their subfolders. Where a trail
// settles on one place for its file, this keeps them all, and takes in guesses too.
fn Motion.possible_names(self, changes: [unix.Change]) -> Set<Text> {
  var possible = copy @block_names, renames = Renames()
  var own_names = Set.of(@block_names.keys().map(name => copy own_name(name)))
  for change in changes {
    name = name_in(change)
    if change.kind is :moved_away and possible.has(name) { renames.begin(change.move_id, name) }

    // The files in a subfolder that has just arrived are reported with no word of their old names.
    may_have_moved = change.was_listed and own_names.has(own_name(name))
    has_moved = change.kind is :moved_here and not renames.end(change.move_id).is_empty()
    if may_have_moved or has_moved {
      possible.add(name)
      own_names.add(own_name(name))
    }
  }

  possible.extend(possible.keys().map(name => copy subfolder_with_slash(name)))
  possible
}

// An unreported rename can hide a block's contents from one listing, or show them twice.
fn Motion.has_count_changed(self, attempt: Attempt, look: Look) -> Bool {
  not attempt.was_all_reported and look.count(@block_marks) != attempt.earlier.count(@block_marks)
}

// Ends the wait while files are still on the move.
internal fn Motion.let_stand(edit self, attempt: Attempt, look: Look) -> Omissions {
  @trails.let_stand(attempt.lately(), look, @missing)
}
