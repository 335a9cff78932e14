// Why the rules for files and their blocks carry over from the matching to the new plan.
part of replanning

spec fn entries_of(tracked: [Tracked]) -> [Entry] { tracked.map(one => one.entry) }

// All that a replan promises about files, whatever starts the blocks are given.
spec fn keeps_track(folder: Folder, after: [Entry], rejected: [Rejected], as_of: Second) -> Bool {
  folder.keeps_owners(after, as_of)
    and folder.invents_no_block(after)
    and folder.remembers_starts(after, as_of)
    and folder.remembers_folders(after)
    and Folder { entries: after, rejected, files: folder.files }.is_recorded()
}

spec fn is_update(now: Entry, was: Entry, file: Submission, as_of: Second) -> Bool {
  now == Entry {
    ..was,
    name: file.name,
    digest: file.digest else was.digest,
    last_good_digest: if ownership.is_valid(file) { none } else { ownership.last_good(was) },
    started_digest: if plans.has_started(was, as_of)
        and ownership.last_good(now) != ownership.started_with(was) {
      ownership.started_with(was)
    } else {
      was.started_digest
    },
    block: if file.reading is :block(block) and not plans.has_started(was, as_of) {
      block
    } else {
      was.block
    },
    is_withdrawn: false,
  }
}

// This and the next two describe `track` once it has been through `done` of the files.
spec fn has_old_blocks(
  tracked: [Tracked],
  entries: [Entry],
  files: [Submission],
  matches: [Size?],
  done: Int,
  as_of: Second,
) -> Bool {
  entries.size <= tracked.size
    and 0 <= done <= files.size
    and files.size == matches.size
    and (every p in 0..done {
      if matches[p] is some(i) {
        i < entries.size
          and is_update(tracked[i].entry, entries[i], files[p], as_of)
          and (tracked[i].status is :unchanged or tracked[i].entry.block != entries[i].block)
      }
    })
    and every i in 0..entries.size {
      (any p in 0..done { matches[p] == i })
        or tracked[i]
          == Tracked { entry: Entry { ..entries[i], is_withdrawn: true }, status: :unchanged }
    }
}

spec fn is_new_block(entry: Entry, file: Submission) -> Bool {
  plans.is_block_of(entry, file.name)
    and file.reading == :block(entry.block)
    and ownership.has_contents(file, entry)
    and entry.started_digest is none
}

spec fn has_new_blocks(
  tracked: [Tracked],
  first: Int,
  files: [Submission],
  matches: [Size?],
  done: Int,
) -> Bool {
  0 <= first
    and 0 <= done <= files.size
    and files.size == matches.size
    and (every k in first..tracked.size {
      any p in 0..done {
        matches[p] is none and is_new_block(tracked[k].entry, files[p])
      }
    })
    and every p in 0..done {
      if matches[p] is none and ownership.is_valid(files[p]) {
        any k in first..tracked.size { is_new_block(tracked[k].entry, files[p]) }
      }
    }
}

spec fn has_rejected(
  rejected: [Rejected],
  files: [Submission],
  matches: [Size?],
  done: Int,
) -> Bool {
  0 <= done <= files.size
    and files.size == matches.size
    and (every listed in rejected {
      any p in 0..done {
        files[p].name == listed.name
          and (matches[p] is not none or listed.digest == files[p].digest)
      }
    })
    and every p in 0..done {
      ownership.is_valid(files[p]) or any listed in rejected { listed.name == files[p].name }
    }
}

spec fn has_only_old_starts(tracked: [Tracked], entries: [Entry], as_of: Second) -> Bool {
  every one in tracked {
    if plans.has_started(one.entry, as_of) {
      any was in entries {
        was.start == one.entry.start and was.block == one.entry.block
      }
    }
  }
}

spec fn has_rising_ids(tracked: [Tracked]) -> Bool {
  every i in 0..tracked.size {
    every j in 0..i { tracked[j].entry.id < tracked[i].entry.id }
  }
}

proof fn matching_keeps_track(
  folder: Folder,
  matches: [Size?],
  tracked: [Tracked],
  rejected: [Rejected],
  as_of: Second,
) {
  require ownership.is_listing(folder.files), has_rising_ids(tracked)
  require has_old_blocks(tracked, folder.entries, folder.files, matches, matches.size, as_of)
  require has_new_blocks(tracked, folder.entries.size, folder.files, matches, matches.size)
  require has_rejected(rejected, folder.files, matches, matches.size)
  require every p in 0..matches.size {
    if matches[p] is some(i) { folder.may_keep(folder.files[p], folder.entries[i], as_of) }
  }

  require every p in 0..matches.size {
    every i in 0..folder.entries.size {
      if folder.must_keep(folder.files[p], folder.entries[i]) { matches[p] == i }
    }
  }

  claim folder.keeps_owners(entries_of(tracked), as_of)
  claim folder.invents_no_block(entries_of(tracked))
  claim folder.remembers_starts(entries_of(tracked), as_of)
  claim folder.remembers_folders(entries_of(tracked))
  claim Folder { entries: entries_of(tracked), rejected, files: folder.files }.is_recorded()
}

proof fn dropping_keeps_track(
  folder: Folder,
  all: [Entry],
  kept: [Entry],
  rejected: [Rejected],
  as_of: Second,
) {
  require keeps_track(folder, all, rejected, as_of)
  require every entry in kept { all.has(entry) }
  require every entry in all { entry.is_withdrawn or kept.has(entry) }
  claim keeps_track(folder, kept, rejected, as_of)
}

// The same entries, with other starts and reasons for those that haven't started.
spec fn is_placing_of(placed: [Entry], entries: [Entry], as_of: Second) -> Bool {
  placed.size == entries.size and every i in 0..entries.size {
    placed[i] == Entry { ..entries[i], start: placed[i].start, reason: placed[i].reason }
      and (placed[i] == entries[i] or not plans.has_started(entries[i], as_of))
  }
}

proof fn placing_keeps_track(
  folder: Folder,
  entries: [Entry],
  placed: [Entry],
  rejected: [Rejected],
  as_of: Second,
) {
  require keeps_track(folder, entries, rejected, as_of), is_placing_of(placed, entries, as_of)
  claim keeps_track(folder, placed, rejected, as_of)
}

spec fn has_same_file(folder: Folder, file: Submission, was: Entry, as_of: Second) -> Bool {
  (ownership.is_untouched(file, was) or folder.is_rename(file, was))
    and if file.reading is :block(block) { block == was.block or plans.has_started(was, as_of) }
}

// No block has been submitted, edited or withdrawn.
spec fn is_only_renamed(folder: Folder, as_of: Second) -> Bool {
  (every was in folder.entries {
    if was.is_withdrawn {
      plans.has_started(was, as_of)
    } else {
      any file in folder.files { has_same_file(folder, file, was, as_of) }
    }
  })
    and every file in folder.files {
      if ownership.is_valid(file) {
        any was in folder.entries { has_same_file(folder, file, was, as_of) }
      }
    }
}

spec fn has_only_new_names(tracked: [Tracked], folder: Folder, as_of: Second) -> Bool {
  tracked.size == folder.entries.size and every i in 0..tracked.size {
    was = folder.entries[i]
    name = if was.is_withdrawn { was.name } else { tracked[i].entry.name }
    tracked[i] == Tracked { entry: Entry { ..was, name }, status: :unchanged }
      and every file in folder.files {
        if has_same_file(folder, file, was, as_of) { name == file.name }
      }
  }
}

proof fn matching_follows_renames(
  folder: Folder,
  matches: [Size?],
  tracked: [Tracked],
  as_of: Second,
) {
  require has_old_blocks(tracked, folder.entries, folder.files, matches, matches.size, as_of)
  require has_new_blocks(tracked, folder.entries.size, folder.files, matches, matches.size)
  require every p in 0..matches.size {
    every i in 0..folder.entries.size {
      if folder.must_keep(folder.files[p], folder.entries[i]) { matches[p] == i }
    }
  }

  require every p in 0..matches.size {
    if matches[p] is some(i) { folder.may_keep(folder.files[p], folder.entries[i], as_of) }
  }

  claim if is_only_renamed(folder, as_of) {
    has_only_new_names(tracked, folder, as_of)
      and every one in tracked { not one.entry.is_withdrawn or one.entry.starts_before(as_of) }
  }

  if is_only_renamed(folder, as_of) {
    prove every p in 0..matches.size {
      if ownership.is_valid(folder.files[p]) {
        matches[p] is some(i) and not folder.entries[i].is_withdrawn
      }
    }

    prove tracked.size == folder.entries.size
    prove every p in 0..matches.size {
      if matches[p] is some(i) { not folder.entries[i].is_withdrawn }
    }
  }
}

// The plan was made from `files`, and then one of them was renamed.
spec fn is_renamed_since(
  plan: Plan,
  files: [Submission],
  renamed: [Submission],
  from: Text,
  to: Text,
) -> Bool {
  ownership.is_listing(files)
    and ownership.is_listing(renamed)
    and ownership.is_renaming(files, renamed, from, to)
    and plans.lists_the_folder(plan.entries, plan.rejected, files, plan.as_of)
    and folder_after(plan, files).is_recorded()
    and every listed in plan.rejected {
      (any file in files { file.name == listed.name })
        or every file in renamed { file.name != listed.name }
    }
}

proof fn is_only_renamed_after(
  plan: Plan,
  files: [Submission],
  renamed: [Submission],
  from: Text,
  to: Text,
  as_of: Second,
) {
  require is_renamed_since(plan, files, renamed, from, to), plan.as_of <= as_of
  claim every was in plan.entries {
    was.is_withdrawn or any file in files {
      file.name == was.name and has_same_file(folder_after(plan, files), file, was, as_of)
    }
  }

  claim is_only_renamed(folder_after(plan, files), as_of)
  claim every was in plan.entries {
    was.is_withdrawn or any file in renamed {
      file.name == ownership.new_name(was.name, from, to)
        and has_same_file(folder_after(plan, renamed), file, was, as_of)
    }
  }

  claim is_only_renamed(folder_after(plan, renamed), as_of)

  prove every file in renamed { file.name == to or folder_after(plan, renamed).has_sat(file) }
  prove every was in plan.entries {
    was.name == from or not folder_after(plan, renamed).is_disturbed(was)
  }

  prove every was in plan.entries { not plans.is_block_of(was, to) }
  prove every file in renamed { file.name != from }
  prove every was in plan.entries {
    if plans.is_block_of(was, from) {
      any file in renamed {
        file.name == to
          and ownership.has_contents(file, was)
          and if file.reading is :block(block) {
            block == was.block or plans.has_started(was, as_of)
          }
      }
    }
  }

  prove every was in plan.entries {
    every file in renamed {
      if plans.is_block_of(was, from) and file.name == to {
        folder_after(plan, renamed).is_rename(file, was)
      }
    }
  }
}

spec fn differ_only_in_names(a: [Tracked], b: [Tracked]) -> Bool {
  a.size == b.size and every i in 0..a.size {
    b[i] == Tracked { ..a[i], entry: Entry { ..a[i].entry, name: b[i].entry.name } }
  }
}

spec fn are_limits_of(limits: Limits, tracked: [Tracked], night: Night, as_of: Second) -> Bool {
  limits.as_of == as_of
    and limits.opening == as_of + night.notice
    and limits.twilight == night.twilight
    and ClosedTime(night.dome.closures) returns _
    and limits.closed == ClosedTime(night.dome.closures)
    and limits.busy_until >= as_of
    and (every one in tracked {
      if one.entry.start is some(start) and start < as_of {
        start + one.entry.block.length <= limits.busy_until
      }
    })
    and (limits.busy_until == as_of or any one in tracked {
      one.entry.start is some(start)
        and start < as_of
        and start + one.entry.block.length == limits.busy_until
    })
}

spec fn is_placed(
  entry: Entry,
  one: Tracked,
  limits: Limits,
  arrangement: Arrangement,
  is_twilight_new: Bool,
) -> Bool {
  rival: Text? = if arrangement.gave_way_to.has(one.entry.id) { "" } else { none }
  plans.has_started(one.entry, limits.as_of)
    or (arrangement.starts.get(one.entry.id) == entry.start
      and ownership.is_same_reason(
        entry.reason,
        limits.reason(one, entry.start, rival, is_twilight_new),
      ))
}

proof fn requests_ignore_names(a: [Tracked], b: [Tracked], limits: Limits) {
  require differ_only_in_names(a, b)
  claim if limits.requests(a) returns x and limits.requests(b) returns y { x == y }
}

proof fn placing_ignores_names(
  a: [Tracked],
  b: [Tracked],
  night: Night,
  as_of: Second,
  is_twilight_new: Bool,
) {
  require differ_only_in_names(a, b)
  claim if place(a, night, as_of, is_twilight_new) returns x
      and place(b, night, as_of, is_twilight_new) returns y {
    every i in 0..a.size {
      x[i].start == y[i].start and ownership.is_same_reason(x[i].reason, y[i].reason)
    }
  }

  if Limits(a, night, as_of) returns limits {
    prove if Limits(b, night, as_of) returns other { other == limits }
    requests_ignore_names(a, b, limits)
  }
}

spec fn differ_by_name(a: [Tracked], b: [Tracked], from: Text, to: Text) -> Bool {
  differ_only_in_names(a, b) and every i in 0..a.size {
    b[i].entry.name == if plans.is_block_of(a[i].entry, from) { to } else { a[i].entry.name }
  }
}

proof fn placing_follows_renames(
  a: [Tracked],
  b: [Tracked],
  from: Text,
  to: Text,
  night: Night,
  as_of: Second,
  is_twilight_new: Bool,
) {
  require differ_by_name(a, b, from, to)
  claim if place(a, night, as_of, is_twilight_new) returns x
      and place(b, night, as_of, is_twilight_new) returns y {
    ownership.differ_by_rename(x, y, from, to)
  }

  placing_ignores_names(a, b, night, as_of, is_twilight_new)
}

proof fn tracking_follows_renames(
  plan: Plan,
  files: [Submission],
  renamed: [Submission],
  from: Text,
  to: Text,
  as_of: Second,
) {
  require is_renamed_since(plan, files, renamed, from, to), plan.as_of <= as_of
  claim if track(plan, files, as_of) returns a and track(plan, renamed, as_of) returns b {
    differ_by_name(a.0, b.0, from, to)
  }

  is_only_renamed_after(plan, files, renamed, from, to, as_of)
}

proof fn replan_tracks_and_places(
  plan: Plan,
  files: [Submission],
  night: Night,
  now: Second,
  unread: [Text],
) {
  require ownership.is_listing(files), ownership.are_apart(files, unread)
  claim if replan(plan, files, night, now, unread) returns next {
    as_of = max(now, plan.as_of)
    track(plan, files, as_of) returns _
      and place(
        track(plan, files, as_of).0,
        night,
        as_of,
        night.twilight != plan.twilight,
      ) returns entries
      and entries == next.entries
  }
}

proof fn replanning_ignores_names(
  plan: Plan,
  files: [Submission],
  renamed: [Submission],
  from: Text,
  to: Text,
  night: Night,
  now: Second,
  unread: [Text],
) {
  require is_renamed_since(plan, files, renamed, from, to)
  require ownership.are_apart(files, unread), ownership.are_apart(renamed, unread)
  claim if replan(plan, files, night, now, unread) returns without
      and replan(plan, renamed, night, now, unread) returns after {
    ownership.differ_by_rename(without.entries, after.entries, from, to)
  }

  as_of = max(now, plan.as_of)
  replan_tracks_and_places(plan, files, night, now, unread)
  replan_tracks_and_places(plan, renamed, night, now, unread)
  tracking_follows_renames(plan, files, renamed, from, to, as_of)
  if track(plan, files, as_of) returns a and track(plan, renamed, as_of) returns b {
    placing_follows_renames(a.0, b.0, from, to, night, as_of, night.twilight != plan.twilight)
  }
}
