// Watches the submission folder, and reads it when it's at rest.
pub module

import file_watch
import io
import logging
import system
import tasks
import unix
import model/file_names { subfolder_with_slash }
import ./listing { Listing, Reach }
import ./looks { Look }
import ./motion { Attempt, Motion }
import ./names
import ./reports { LastReports, name_in }
import ./trails { Trails }

// Some editors move the old file away before they write the new one. Waiting for this much quiet
// keeps that from looking like a withdrawal.
pub const quiet_time = 250ms

// A file that never stops changing only holds up the others for this long.
pub const longest_wait = 2s

// Blocks' files that keep moving then get this much longer. It's more than the quiet time, so that
// each one that had gone by then is found to have gone.
const overtime = quiet_time * 2

// Linux doesn't report a change from another machine, or through a link outside the folder. Each
// has to be in the plan within 15 seconds, and this leaves time for the rest and a slow replan.
internal const time_between_looks = 5s

pub type Inbox {
  path: Path,
  reach: Reach,
  watch: file_watch.TreeWatch,
  watched: Reach,
  last_look: Look,
  is_stale: Bool = false,           // The folder may have changed since the last look began.
  is_in_outage: Bool = false,       // The last look couldn't list the folder.
  reports: List<unix.Change> = [],  // Since the listing that was last returned.
  motion: Motion = Motion(),
}

pub fn Inbox.open(path: Path, reach: Reach = :top_only) -> Inbox {
  (watch, watched) = (start_watch(path, reach), copy reach) catch e {
    narrower = give_up_subfolders(reach, e)
    (start_watch(path, narrower), narrower)
  }

  Inbox { path, reach, watch, watched, last_look: Look(listing.read_folder(path, reach)) }
}

fn start_watch(path: Path, reach: Reach) -> file_watch.TreeWatch {
  file_watch.watch_tree_filtered(path, [], (name, is_folder) => is_skipped(name, is_folder, reach))
}

// Anyone can make more subfolders than Linux has watches for. The looks still find their changes.
fn give_up_subfolders(watched: Reach, cause: io.Error) -> Reach {
  if watched is :top_only { fail cause }
  logging.warn("the subfolders can't all be watched", [("cause", "{cause}")])
  :top_only
}

// A watch lists its subfolder, so one whose name looks temporary is only found by the looks.
fn is_skipped(path: [u8], is_folder: Bool, reach: Reach) -> Bool {
  name = system.decode_file_name(path)
  if not is_folder { return names.treatment(name) is :pass_over }
  reach is :top_only or name.has('/') or not names.should_read("{name}/")
}

// Also returns if the task is canceled, and then no change is lost.
pub fn Inbox.wait_for_change(edit self) {
  while not @is_stale and @changes_within(time_between_looks).is_empty() {
    if tasks.is_canceled() { return }

    // A canceled read would pass for a file that has become unreadable.
    listed = tasks.uncanceled(forever, () => listing.read_folder(@path, @reach)) catch e {
      if not @is_in_outage {
        logging.warn("the submission folder can't be listed", [("cause", "{e}")])
      }

      @is_in_outage = true
      continue
    }

    @is_in_outage = false
    @is_stale = Look(listed) != @last_look
  }
}

// `expected` has the names and digests of the files that are blocks. Even in a busy folder, one of
// those only counts as gone once it has been for the quiet time. If others have begun to move by
// then, they're left for the next call.
pub fn Inbox.read_at_rest(edit self, expected: Map<Text, Text>) -> Listing {
  claim if succeeds {
    last listing.read_folder returned listed
      and (result == listed
        or (last Trails.let_stand returned omitted
          and result.unread == listed.unread
          and result.standing_files == omitted.standing
          and (every item in result.items { listed.items.has(item) })
          and every item in listed.items {
            result.items.has(item) or omitted.left_out.has(item.name)
          }))
  }

  claim if succeeds { result.has_no_repeats() }

  give_up_at = Clock.monotonic() + longest_wait
  @motion.begin(expected, @last_look)
  @read_when_quiet(give_up_at) else @read_while_busy()
}

// Returns none if the folder hasn't rested by that time.
fn Inbox.read_when_quiet(edit self, give_up_at: MonotonicTime) -> Listing? {
  loop {
    began = Clock.monotonic()
    if began >= give_up_at { return none }
    @motion.follow(@reports, began)

    // A missing file is looked for again and again, since its return may not be reported.
    if @motion.is_any_missing() {
      _ = @list(began, has_rested: false)
    } else if @changes_within(quiet_time).is_empty() {
      attempt = @list(began, has_rested: true)
      if not @is_stale and not @motion.is_any_missing() { return @accept(attempt) }
    }
  }
}

// Lists the folder until no block's file is on the move, or the overtime is up.
fn Inbox.read_while_busy(edit self) -> Listing {
  var cut_off_at: MonotonicTime? = none  // The overtime begins after the first listing.
  loop {
    began = Clock.monotonic()
    @motion.follow(@reports, began)
    attempt = @list(began, has_rested: false)
    if not @motion.is_any_on_the_move(attempt, @last_look, @reports) { return @accept(attempt) }
    if cut_off_at is some(cut_off) and began >= cut_off { return @accept_in_part(attempt) }
    cut_off_at = cut_off_at else (Clock.monotonic() + overtime)
  }
}

fn Inbox.list(edit self, began: MonotonicTime, has_rested: Bool) -> Attempt {
  listed = listing.read_folder(@path, @reach)
  @is_in_outage = false
  meanwhile = @changes_within(10ms)
  earlier = replace(edit @last_look, Look(listed))
  reported = LastReports(@reports)
  was_all_reported = @last_look.changes_since(earlier).all(name => reported.has_changed(name))
  @is_stale = not (meanwhile.is_empty() and was_all_reported)

  attempt = Attempt { listed, began, has_rested, earlier, meanwhile, reported, was_all_reported }
  @motion.take_in(attempt, @last_look, Clock.monotonic())
  attempt
}

// The listing may have missed what was reported meanwhile, so that's kept for the next wait.
fn Inbox.accept(edit self, take attempt: Attempt) -> Listing {
  Attempt { listed, meanwhile, .. } = take attempt
  @reports = meanwhile
  listed
}

// Leaves the files that are on the move for another replan, which will follow at once.
fn Inbox.accept_in_part(edit self, take attempt: Attempt) -> Listing {
  omitted = @motion.let_stand(attempt, @last_look)
  listed = @accept(attempt)
  @is_stale = true
  items = listed.items.filter(item => not omitted.left_out.has(item.name))
  Listing { ..listed, items, standing_files: omitted.standing }
}

fn Inbox.changes_within(edit self, time: Duration) -> List<unix.Change> {
  tasks.limit_waits(time, () => @next_changes())
}

fn Inbox.next_changes(edit self) -> List<unix.Change> {
  loop {
    next = @watch.next_skipping(
      (name, is_folder) => is_skipped(name, is_folder, @watched)
    ) catch e {
      @watched = give_up_subfolders(@watched, e)
      @watch.rescan()
      continue
    }

    var changes = next else return []
    if changes.any(change => change.kind is :watch_ended) { fail io.error(@path, :missing) }

    // Otherwise, saving one plan would bring another.
    if @last_look.plan_folder is some(plans) {
      changes.retain(change => subfolder_with_slash(name_in(change)) != plans)
    }

    @reports.extend(changes)
    if not changes.is_empty() { return changes }
  }
}
