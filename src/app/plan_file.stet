// The plan on disk. One file has both the operator's tables and the record that a restart reads, so
// no crash can leave the two disagreeing about what has started.
import io
import json
import model/closures { Dome }
import model/times { Second }
import scheduling/plans { Plan }
import ./wording

const record_heading =
  "\nThe scheduler reads the next line when it restarts. Please leave it as it is.\n"

// Two twilights that are this far apart belong to different nights.
const half_a_day = 12 * 3600

pub data Damaged {}

// Another scheduler has the folder.
pub data InUse {}

// Keeps other schedulers out of the plan's folder, until it's dropped.
pub type Hold { _lock: io.Lock, folder: io.Stat }

pub fn Hold.new(folder: Path) -> Hold {
  claim never uses files except [io.Folder.open_to_edit, io.Folder.lock, io.Folder.stat]

  opened = io.Folder.open_to_edit(folder)
  lock = opened.lock(0s) catch io.Error { reason: :busy, .. } { fail InUse {} }
  Hold { _lock: lock, folder: opened.stat() else fail io.error(folder, :missing) }
}

// A lock stays with a folder that's moved or removed, so a new one under its name is locked afresh.
pub fn Hold.renew(edit self, folder: Path) {
  if io.stat(folder) is some(now) and now.is_same_file(@folder) { return }
  self = Hold(folder)
}

pub fn path(folder: Path) -> Path { "{folder}/plan.txt" }

fn staged_path(folder: Path) -> Path { "{folder}/.plan.next" }

// Does the slow part of a save, without changing the plan that the operator sees.
pub fn stage(folder: Path, plan: Plan) { io.save(staged_path(folder), file_text(plan)) }

fn file_text(plan: Plan) -> Text {
  "{wording.plan_text(plan)}{record_heading}{json.encode(plan)}\n"
}

// A block could start while the disk is syncing, so no sync comes before the rename. `stage` has
// already made the contents durable.
pub fn publish_staged(folder: Path) {
  io.rename(staged_path(folder), path(folder), durable: false)
  io.sync_parent(path(folder))
}

// Whether the folder is known to be there, and to have no plan.
pub fn is_missing(folder: Path) -> Bool {
  (io.stat(path(folder)) is none and io.stat(folder) is not none) catch _ { false }
}

// This never replaces a file.
pub fn restore(folder: Path, plan: Plan) { io.save_new(path(folder), file_text(plan)) }

// Returns the saved plan if it's tonight's, though the operator may have corrected its twilight,
// and otherwise an empty one. Either way it returns the saved closures, since a repair can take
// days.
pub fn resume(folder: Path, twilight: Second, now: Second) -> (Plan, Dome) {
  // A plan is never forgotten while its night lasts, or because it can't be read.
  claim every json.decode_saved<Plan>(_) returned saved {
    if now < saved.twilight { succeeds and result.0 == saved }
  }

  claim every json.decode_saved<Plan>(_) returned saved { succeeds and result.1 == saved.dome }

  claim if succeeds {
    json.decode_saved<Plan> returned _ or any io.read failed e { e.reason is :missing }
  }

  contents = io.read(path(folder)) catch io.Error { reason: :missing, .. } {
    return (Plan.empty(twilight), Dome {})
  }

  (_, record) = contents.trim_end().cut_last('\n')
  saved = json.decode_saved<Plan>(record else []) catch _ { fail Damaged {} }
  is_tonight = now < saved.twilight or (twilight - saved.twilight).abs() < half_a_day
  (if is_tonight { saved } else { Plan.empty(twilight) }, saved.dome)
}
