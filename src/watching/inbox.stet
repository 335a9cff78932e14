// Watches the submission folder, and reads it when it's at rest.
pub module

import file_watch
import io
import logging
import system
import tasks
import unix
import model/file_names { own_name, subfolder_with_slash }
import ./listing { Listing, Reach }
import ./looks { Look }
import ./names
import ./reports { LastReports, Renames, is_departure, name_in }
import ./trails { Omissions, Trails }

// Some editors move the old file away before they write the new one. Waiting for this much quiet
// keeps that from looking like a withdrawal.
pub const quiet_time = 250ms

// A file that never stops changing only holds up the others for this long.
pub const longest_wait = 2s

// Blocks' files that keep moving then get this much longer. It's more than the quiet time, so that
// each one that had gone by then is found to have gone.
const overtime = quiet_time * 2

// Linux doesn't report a change from another machine, or through a link outside the folder. Each
// has to be in the plan within 15 seconds, and this leaves time for the rest and a slow replan.
internal const time_between_looks = 5s

pub type Inbox {
  path: Path,
  reach: Reach,
  watch: file_watch.TreeWatch,
  watched: Reach,
  last_look: Look,
  is_stale: Bool = false,           // The folder may have changed since the last look began.
  is_in_outage: Bool = false,       // The last look couldn't list the folder.
  reports: List<unix.Change> = [],  // Since the listing that was last returned.
  trails: Trails = Trails.new(),
}

pub fn Inbox.open(path: Path, reach: Reach = :top_only) -> Inbox {
  (watch, watched) = (start_watch(path, reach), copy reach) catch e {
    narrower = give_up_subfolders(reach, e)
    (start_watch(path, narrower), narrower)
  }

  Inbox { path, reach, watch, watched, last_look: Look(listing.read_folder(path, reach)) }
}

fn start_watch(path: Path, reach: Reach) -> file_watch.TreeWatch {
  file_watch.watch_tree_filtered(path, [], (name, is_folder) => is_skipped(name, is_folder, reach))
}

// Anyone can make more subfolders than Linux has watches for. The looks still find their changes.
fn give_up_subfolders(watched: Reach, cause: io.Error) -> Reach {
  if watched is :top_only { fail cause }
  logging.warn("the subfolders can't all be watched", [("cause", "{cause}")])
  :top_only
}

// A watch lists its subfolder, so one whose name looks temporary is only found by the looks.
fn is_skipped(path: [u8], is_folder: Bool, reach: Reach) -> Bool {
  name = system.decode_file_name(path)
  if not is_folder { return names.treatment(name) is :pass_over }
  reach is :top_only or name.has('/') or not names.should_read("{name}/")
}

// Also returns if the task is canceled, and then no change is lost.
pub fn Inbox.wait_for_change(edit self) {
  while not @is_stale and @changes_within(time_between_looks).is_empty() {
    if tasks.is_canceled() { return }

    // A canceled read would pass for a file that has become unreadable.
    listed = tasks.uncanceled(forever, () => listing.read_folder(@path, @reach)) catch e {
      if not @is_in_outage {
        logging.warn("the submission folder can't be listed", [("cause", "{e}")])
      }

      @is_in_outage = true
      continue
    }

    @is_in_outage = false
    @is_stale = Look(listed) != @last_look
  }
}

// `expected` has the names and digests of the files that are blocks. Even in a busy folder, one of
// those only counts as gone once it has been for the quiet time. If others have begun to move by
// then, they're left for the next call.
pub fn Inbox.read_at_rest(edit self, expected: Map<Text, Text>) -> Listing {
  claim if succeeds {
    last listing.read_folder returned listed
      and (result == listed
        or (last Trails.let_stand returned omitted
          and result.unread == listed.unread
          and result.standing_files == omitted.standing
          and (every item in result.items { listed.items.has(item) })
          and every item in listed.items {
            result.items.has(item) or omitted.left_out.has(item.name)
          }))
  }

  claim if succeeds { result.has_no_repeats() }

  give_up_at = Clock.monotonic() + longest_wait
  block_names = Set.of(expected.keys())
  blocks = @last_look.marks_of(block_names)
  @trails.begin(expected)
  var gone_since = Map<Text, MonotonicTime>(), may_come_back = false
  var followed_count = 0, cut_off_at: MonotonicTime? = none
  loop {
    began = Clock.monotonic()
    is_overdue = began >= give_up_at
    @trails.follow(@reports[followed_count..], began)
    followed_count = @reports.size

    // A missing file is looked for again and again, since its return may not be reported.
    should_rest = not is_overdue and not may_come_back
    if should_rest and not @changes_within(quiet_time).is_empty() { continue }

    listed = listing.read_folder(@path, @reach)
    @is_in_outage = false
    meanwhile = @changes_within(10ms)
    earlier = replace(edit @last_look, Look(listed))
    reported = LastReports(@reports)
    was_all_reported = @last_look.changes_since(earlier).all(name => reported.has_changed(name))
    @is_stale = not (meanwhile.is_empty() and was_all_reported)

    gone_since = absences(block_names, listed.items, meanwhile, gone_since)
    if should_rest {
      // These were reported gone before the rest began.
      gone_since.retain((name, _) => not reported.has_gone(name))
    }

    @trails.find_in(@last_look, Clock.monotonic())
    lately = began - quiet_time
    missing = Set.of(gone_since.filter((_, since) => since > lately).keys())
    may_come_back = not missing.is_empty()
    is_good = if is_overdue {
      // An unreported rename can hide a block's contents from one listing, or show them twice.
      followed = @names_taken_by(block_names)
      not meanwhile.any(change => may_hide(change, followed))
        and (was_all_reported or @last_look.count(blocks) == earlier.count(blocks))
        and not @trails.has_any_moved(lately, @last_look, meanwhile)
    } else {
      should_rest and not @is_stale
    }

    if is_good and not may_come_back {
      @reports = meanwhile
      return listed
    }

    if is_overdue and cut_off_at is none { cut_off_at = Clock.monotonic() + overtime }
    if cut_off_at is some(cut_off) and began >= cut_off {
      (@reports, @is_stale) = (meanwhile, true)
      Omissions { left_out, standing } = @trails.let_stand(lately, @last_look, missing)
      items = listed.items.filter(item => not left_out.has(item.name))
      return Listing { ..listed, items, standing_files: standing }
    }
  }
}

// Since when each expected file that isn't in the listing has been gone without a break. One whose
// subfolder can't be listed hasn't gone.
fn absences(
  expected: Set<Text>,
  items: [listing.Item],
  meanwhile: [unix.Change],
  earlier: Map<Text, MonotonicTime>,
) -> Map<Text, MonotonicTime> {
  listed = Set.of(items.map(item => copy item.name))
  gone = expected.keys()
    .filter(name => not listed.has(name) and not listed.has(subfolder_with_slash(name)))
  changed = Set.of(meanwhile.map(name_in))
  Map.of(gone, name => {
    since = if changed.has(name) { none } else { earlier.get(name) }
    (copy name, since else Clock.monotonic())
  })
}

// These names, all that their files have since been renamed to, and the subfolders of both.
fn Inbox.names_taken_by(self, expected: Set<Text>) -> Set<Text> {
  var followed = copy expected, renames = Renames()
  var own_names = Set.of(expected.keys().map(name => copy own_name(name)))
  for move in @reports {
    name = name_in(move)
    if move.kind is :moved_away and followed.has(name) { renames.begin(move.move_id, name) }

    // The files in a subfolder that has just arrived are reported with no word of their old names.
    may_have_moved = move.was_listed and own_names.has(own_name(name))
    has_moved = move.kind is :moved_here and not renames.end(move.move_id).is_empty()
    if may_have_moved or has_moved {
      followed.add(name)
      own_names.add(own_name(name))
    }
  }

  followed.extend(followed.keys().map(name => copy subfolder_with_slash(name)))
  followed
}

// A file that's renamed during a listing may be missed under both of its names. If it isn't a
// block's, the next listing is soon enough for it.
fn may_hide(change: unix.Change, followed: Set<Text>) -> Bool {
  change.kind is :events_lost or (is_departure(change.kind) and followed.has(name_in(change)))
}

fn Inbox.changes_within(edit self, time: Duration) -> List<unix.Change> {
  tasks.limit_waits(time, () => @next_changes())
}

fn Inbox.next_changes(edit self) -> List<unix.Change> {
  loop {
    next = @watch.next_skipping(
      (name, is_folder) => is_skipped(name, is_folder, @watched)
    ) catch e {
      @watched = give_up_subfolders(@watched, e)
      @watch.rescan()
      continue
    }

    var changes = next else return []
    if changes.any(change => change.kind is :watch_ended) { fail io.error(@path, :missing) }

    // Otherwise, saving one plan would bring another.
    if @last_look.plan_folder is some(plans) {
      changes.retain(change => subfolder_with_slash(name_in(change)) != plans)
    }

    @reports.extend(changes)
    if not changes.is_empty() { return changes }
  }
}
