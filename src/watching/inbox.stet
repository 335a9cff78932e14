// Watches the submission folder, and reads it when it's at rest.
pub module

import file_watch
import io
import system
import tasks
import unix
import ./listing
import ./names

// Some editors move the old file away before they write the new one. Waiting for this much quiet
// keeps that from looking like a withdrawal.
const quiet_time = 250ms

// A file that never stops changing only holds up the others for this long.
const longest_wait = 2s

// `is_stale` is set if the folder has changed since the last listing began.
pub type Inbox { path: Path, watch: file_watch.TreeWatch, is_stale: Bool = false }

pub fn Inbox.open(path: Path) -> Inbox {
  Inbox { path, watch: file_watch.watch_tree_filtered(path, [], is_skipped) }
}

fn is_skipped(name: [u8], is_folder: Bool) -> Bool {
  is_folder or not names.should_read(system.decode_file_name(name))
}

// Also returns if the task is canceled, and then no change is lost.
pub fn Inbox.wait_for_change(edit self) {
  if not @is_stale { _ = @next_changes() }
}

// `expected` has the names of the files that are blocks. Even in a busy folder, one of those is
// only left out once it has been gone for the quiet time.
pub fn Inbox.read_at_rest(edit self, expected: Set<Text>) -> List<listing.File> {
  claim if succeeds { last listing.read_folder returned files and result == files }
  claim if succeeds { result.all_distinct(file => file.name) }

  give_up_at = Clock.monotonic() + longest_wait
  var gone_since = Map<Text, MonotonicTime>()
  loop {
    began = Clock.monotonic()
    is_overdue = began >= give_up_at
    if not is_overdue and not @changes_within(quiet_time).is_empty() { continue }

    files = listing.read_folder(@path)
    meanwhile = @changes_within(10ms)
    @is_stale = not meanwhile.is_empty()
    if not is_overdue {
      if @is_stale { continue }
      return files
    }

    gone = expected.difference(Set.of(files.map(file => copy file.name)))
    gone_since = Map.of(gone.keys(), name => {
      may_have_been_back = meanwhile.any(change => may_concern(change, name))
      since = if may_have_been_back { none } else { gone_since.get(name) }
      (copy name, since else Clock.monotonic())
    })

    is_settled = gone_since.all((_, since) => since + quiet_time <= began)
    if is_settled and not meanwhile.any(may_hide_a_file) { return files }
  }
}

fn may_concern(change: unix.Change, name: Str) -> Bool {
  change.kind is :events_lost or system.decode_file_name(change.name) == name
}

// A file that's renamed during a listing may be missed under both of its names.
fn may_hide_a_file(change: unix.Change) -> Bool {
  change.kind is :moved_away | :removed | :events_lost
}

fn Inbox.changes_within(edit self, time: Duration) -> List<unix.Change> {
  tasks.limit_waits(time, () => @next_changes())
}

fn Inbox.next_changes(edit self) -> List<unix.Change> {
  changes = @watch.next_skipping(is_skipped) else []
  if changes.any(change => change.kind is :watch_ended) { fail io.error(@path, :missing) }
  changes
}
