// Watches closed.txt in the plan folder, and reads it when it's at rest. That folder may be
// replaced during the night, so each call sets up its own watch.
pub module

import file_watch
import io
import tasks
import model/closures { file_name }
import ./inbox { quiet_time, time_between_looks }

pub type Contents = absent | bytes(List<u8>) | unreadable(reason: Text)

// Also returns if the task is canceled.
pub fn wait_for_change(folder: Path, known: Contents?) {
  var reports = Reports(folder)
  while not tasks.is_canceled() {
    // No plan could be saved in a folder that can't be opened, so that brings no replan.
    if (read(folder) != known) catch _ { false } { return }
    _ = reports.any_within(time_between_looks)
  }
}

// A file that keeps changing is returned as it was last seen, after `longest_wait`. So one that was
// there is only absent once it has been gone for the quiet time.
pub fn read_at_rest(folder: Path, known: Contents?, longest_wait: Duration) -> Contents {
  var contents = look(folder)
  if contents == known { return contents }

  var reports = Reports(folder), changed_at = Clock.monotonic(), last_seen = known
  give_up_at = changed_at + longest_wait
  loop {
    began = Clock.monotonic()
    earlier = replace(edit contents, look(folder))
    if reports.any_within(10ms) or contents != earlier { changed_at = Clock.monotonic() }
    if began >= changed_at + quiet_time { return contents }
    if contents is not :absent { last_seen = contents }
    if began >= give_up_at and last_seen is some(seen) { return seen }
    if tasks.is_canceled() { return :unreadable("the read was canceled") }
  }
}

// A plan folder that has gone doesn't show that the operator removed the file.
fn look(folder: Path) -> Contents {
  read(folder) catch e { :unreadable("its folder can't be opened: {e.reason}") }
}

// Fails if the folder can't be opened.
pub fn read(folder: Path) -> Contents {
  claim before io.Folder.read(_, name, _) { name == file_name }
  claim never uses files except [io.Folder.open_to_read, io.Folder.read]
  claim if succeeds and result is :absent {
    any io.Folder.read failed e { e.reason is :missing }
  }

  opened = io.Folder.open_to_read(folder)
  :bytes(opened.read(file_name)) catch e {
    if e.reason is :missing { :absent } else { :unreadable("{e.reason}") }
  }
}

// What Linux reports about the file. There's no watch while the folder is gone, or if the system
// has none to spare.
type Reports { folder: Path, watch: file_watch.TreeWatch? }

fn Reports.new(folder: Path) -> Reports {
  Reports { folder, watch: file_watch.watch_tree_filtered(folder, [], is_skipped) catch _ { none } }
}

fn is_skipped(name: [u8], is_folder: Bool) -> Bool { is_folder or name != file_name.bytes }

// With no watch, this returns after the quiet time at most, so that its caller looks more often.
fn Reports.any_within(edit self, time: Duration) -> Bool {
  edit watch = @watch else {
    _ = tasks.sleep(min(time, quiet_time))
    self = Reports(@folder)
    return false
  }

  changes = tasks.limit_waits(time, () => watch.next_skipping(is_skipped)) catch _ {
    @watch = none  // As after its folder was moved or removed.
    return true
  }

  changes is not none
}
