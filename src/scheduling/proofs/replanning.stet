// Why the rules for files and their blocks carry over from the matching to the new plan.
part of replanning

spec fn entries_of(tracked: [Tracked]) -> [Entry] { tracked.map(one => one.entry) }

// All that a replan promises about files, whatever starts the blocks are given.
spec fn keeps_track(folder: Folder, after: [Entry], rejected: [Rejected], as_of: Second) -> Bool {
  folder.keeps_owners(after, as_of)
    and folder.invents_no_block(after)
    and Folder { entries: after, rejected, files: folder.files }.is_recorded()
}

spec fn is_update(now: Entry, was: Entry, file: Submission, as_of: Second) -> Bool {
  now == Entry {
    ..was,
    name: file.name,
    digest: file.digest else was.digest,
    last_good_digest: if ownership.is_valid(file) { none } else { ownership.last_good(was) },
    block: if file.reading is :block(block) and not plans.has_started(was, as_of) {
      block
    } else {
      was.block
    },
    is_withdrawn: false,
  }
}

// This and the next two describe `track` once it has been through `done` of the files.
spec fn has_old_blocks(
  tracked: [Tracked],
  entries: [Entry],
  files: [Submission],
  matches: [Size?],
  done: Int,
  as_of: Second,
) -> Bool {
  entries.size <= tracked.size
    and 0 <= done <= files.size
    and files.size == matches.size
    and (every p in 0..done {
      if matches[p] is some(i) {
        i < entries.size
          and is_update(tracked[i].entry, entries[i], files[p], as_of)
          and (tracked[i].status is :unchanged or tracked[i].entry.block != entries[i].block)
      }
    })
    and every i in 0..entries.size {
      (any p in 0..done { matches[p] == i })
        or tracked[i]
          == Tracked { entry: Entry { ..entries[i], is_withdrawn: true }, status: :unchanged }
    }
}

spec fn is_new_block(entry: Entry, file: Submission) -> Bool {
  plans.is_block_of(entry, file.name)
    and file.reading == :block(entry.block)
    and ownership.has_contents(file, entry)
}

spec fn has_new_blocks(
  tracked: [Tracked],
  first: Int,
  files: [Submission],
  matches: [Size?],
  done: Int,
) -> Bool {
  0 <= first
    and 0 <= done <= files.size
    and files.size == matches.size
    and (every k in first..tracked.size {
      any p in 0..done {
        matches[p] is none and is_new_block(tracked[k].entry, files[p])
      }
    })
    and every p in 0..done {
      if matches[p] is none and ownership.is_valid(files[p]) {
        any k in first..tracked.size { is_new_block(tracked[k].entry, files[p]) }
      }
    }
}

spec fn has_rejected(
  rejected: [Rejected],
  files: [Submission],
  matches: [Size?],
  done: Int,
) -> Bool {
  0 <= done <= files.size
    and files.size == matches.size
    and (every listed in rejected {
      any p in 0..done {
        files[p].name == listed.name
          and (matches[p] is not none or listed.digest == files[p].digest)
      }
    })
    and every p in 0..done {
      ownership.is_valid(files[p]) or any listed in rejected { listed.name == files[p].name }
    }
}

spec fn has_rising_ids(tracked: [Tracked]) -> Bool {
  every i in 0..tracked.size {
    every j in 0..i { tracked[j].entry.id < tracked[i].entry.id }
  }
}

proof fn matching_keeps_track(
  folder: Folder,
  matches: [Size?],
  tracked: [Tracked],
  rejected: [Rejected],
  as_of: Second,
) {
  require ownership.is_listing(folder.files), has_rising_ids(tracked)
  require has_old_blocks(tracked, folder.entries, folder.files, matches, matches.size, as_of)
  require has_new_blocks(tracked, folder.entries.size, folder.files, matches, matches.size)
  require has_rejected(rejected, folder.files, matches, matches.size)
  require every p in 0..matches.size {
    if matches[p] is some(i) { folder.may_keep(folder.files[p], folder.entries[i], as_of) }
  }

  require every p in 0..matches.size {
    every i in 0..folder.entries.size {
      if folder.must_keep(folder.files[p], folder.entries[i]) { matches[p] == i }
    }
  }

  claim folder.keeps_owners(entries_of(tracked), as_of)
  claim folder.invents_no_block(entries_of(tracked))
  claim Folder { entries: entries_of(tracked), rejected, files: folder.files }.is_recorded()
}

proof fn dropping_keeps_track(
  folder: Folder,
  all: [Entry],
  kept: [Entry],
  rejected: [Rejected],
  as_of: Second,
) {
  require keeps_track(folder, all, rejected, as_of)
  require every entry in kept { all.has(entry) }
  require every entry in all { entry.is_withdrawn or kept.has(entry) }
  claim keeps_track(folder, kept, rejected, as_of)
}

// The same entries, with other starts and reasons for those that haven't started.
spec fn is_placing_of(placed: [Entry], entries: [Entry], as_of: Second) -> Bool {
  placed.size == entries.size and every i in 0..entries.size {
    placed[i] == Entry { ..entries[i], start: placed[i].start, reason: placed[i].reason }
      and (placed[i] == entries[i] or not plans.has_started(entries[i], as_of))
  }
}

proof fn placing_keeps_track(
  folder: Folder,
  entries: [Entry],
  placed: [Entry],
  rejected: [Rejected],
  as_of: Second,
) {
  require keeps_track(folder, entries, rejected, as_of), is_placing_of(placed, entries, as_of)
  claim keeps_track(folder, placed, rejected, as_of)
}
