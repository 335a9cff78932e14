// Reads what Linux reports about the submission folder.
import system
import unix
import model/file_names { subfolder_with_slash }

// A subfolder's name ends with a slash.
internal fn name_in(report: unix.Change) -> Text {
  name = system.decode_file_name(report.name)
  if report.is_folder { name + "/" } else { name }
}

internal fn is_departure(kind: unix.ChangeKind) -> Bool { kind is :moved_away | :removed }

// A rename is reported in two halves with the same id, for the old name and then the new one. This
// pairs them up. A half never comes if its name isn't watched.
internal type Renames { under_way: Map<Int, List<Text>> }

internal fn Renames.new() -> Renames { Renames { under_way: Map() } }

// At the first half, notes a name that the caller is following.
internal fn Renames.begin(edit self, move_id: Int, name: Str) {
  @under_way.get_or_insert(move_id, []).push(name)
}

// At the second half, returns the names that were noted at the first.
internal fn Renames.end(edit self, move_id: Int) -> List<Text> {
  @under_way.swap_remove(move_id) else []
}

// What was last reported of each name.
internal type LastReports { kinds: Map<Text, unix.ChangeKind> }

internal fn LastReports.new(reports: [unix.Change]) -> LastReports {
  LastReports { kinds: Map.of(reports, report => (name_in(report), report.kind)) }
}

// When a subfolder goes, one report covers all of its files.
internal fn LastReports.has_gone(self, name: Str) -> Bool {
  [name, subfolder_with_slash(name)].any(
    path => @kinds.get(path) is some(kind) and is_departure(kind)
  )
}

internal fn LastReports.has_changed(self, name: Str) -> Bool { @kinds.has(name) or @has_gone(name) }
