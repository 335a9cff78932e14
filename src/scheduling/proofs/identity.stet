// Why pairing files and entries by the surest clue first keeps the rules in ownership.stet.
part of identity

// Each list has free entries that the clue gives that key, from `from` on, with the first last.
spec fn holds_only_free(
  candidates: Map<(Text, Text?), List<Size>>,
  clue: Clue,
  kept: NamePart,
  entries: [Entry],
  is_taken: [Bool],
  traces: Traces,
  from: Int,
) -> Bool {
  every key, alike in candidates {
    every n in 0..alike.size {
      i = alike[n]
      from <= i < entries.size
        and i < is_taken.size
        and not is_taken[i]
        and clue.is_for_entry(entries[i], traces.vacated, traces.as_of)
        and clue.entry_key(entries[i], kept) == key
        and every m in 0..n { alike[m] > i }
    }
  }
}

spec fn holds_every_free(
  candidates: Map<(Text, Text?), List<Size>>,
  clue: Clue,
  kept: NamePart,
  entries: [Entry],
  is_taken: [Bool],
  traces: Traces,
  from: Int,
) -> Bool {
  every i in 0..entries.size {
    if from <= i < is_taken.size
        and not is_taken[i]
        and clue.is_for_entry(entries[i], traces.vacated, traces.as_of) {
      candidates.get(clue.entry_key(entries[i], kept)) is some(alike) and alike.has(i)
    }
  }
}

// The position of the surest clue that fits, or the number of clues if none does.
spec fn rank(entry: Entry, file: Submission, traces: Traces) -> Int {
  Clue.all.find_where(clue => clue.fits(entry, file, traces)) else Clue.all.size
}

// Every pair fits one of the first `count` clues. Any two that fit one are paired, unless one of
// them is in a pair that's as sure.
spec fn is_surest(
  matches: [Size?],
  entries: [Entry],
  files: [Submission],
  traces: Traces,
  count: Int,
) -> Bool {
  matches.size == files.size
    and (every p in 0..files.size {
      if matches[p] is some(i) {
        i < entries.size and rank(entries[i], files[p], traces) < count
      }
    })
    and every p in 0..files.size {
      every i in 0..entries.size {
        sureness = rank(entries[i], files[p], traces)
        if sureness < count {
          (matches[p] is some(j) and rank(entries[j], files[p], traces) <= sureness)
            or any q in 0..files.size {
              matches[q] == i and rank(entries[i], files[q], traces) <= sureness
            }
        }
      }
    }
}

spec fn are_traces_of(traces: Traces, folder: Folder) -> Bool {
  (every name in traces.vacated {
    any entry in folder.entries {
      plans.is_block_of(entry, name) and entry.last_good_digest is none
    }
  })
    and (every entry in folder.entries {
      if not entry.is_withdrawn
          and entry.last_good_digest is none
          and every file in folder.files { file.name != entry.name } {
        traces.vacated.has(entry.name)
      }
    })
    and (every name, digest in traces.strays {
      any listed in folder.rejected { listed.name == name and listed.digest == digest }
    })
    and every listed in folder.rejected {
      traces.strays.has(listed.name)
        or any entry in folder.entries { plans.is_block_of(entry, listed.name) }
    }
}

spec fn is_matched(matches: [Size?], folder: Folder, traces: Traces) -> Bool {
  plans.has_no_repeats(folder.entries)
    and folder.files.all_distinct(file => file.name)
    and are_traces_of(traces, folder)
    and is_one_to_one(matches)
    and is_surest(matches, folder.entries, folder.files, traces, Clue.all.size)
}

proof fn untouched_files_are_kept(matches: [Size?], folder: Folder, traces: Traces) {
  require is_matched(matches, folder, traces)
  claim every p in 0..folder.files.size {
    every i in 0..folder.entries.size {
      if ownership.is_untouched(folder.files[p], folder.entries[i]) { matches[p] == i }
    }
  }
}

proof fn keeps_what_it_must(matches: [Size?], folder: Folder, traces: Traces, p: Int, i: Int) {
  require is_matched(matches, folder, traces),
    0 <= p < folder.files.size,
    0 <= i < folder.entries.size
  claim if folder.is_save(folder.files[p], folder.entries[i]) { matches[p] == i }
  claim if folder.is_rename(folder.files[p], folder.entries[i]) { matches[p] == i }
  claim if folder.must_keep(folder.files[p], folder.entries[i]) { matches[p] == i }

  untouched_files_are_kept(matches, folder, traces)
}

proof fn keeps_only_what_it_may(matches: [Size?], folder: Folder, traces: Traces, p: Int) {
  require is_matched(matches, folder, traces), 0 <= p < folder.files.size
  claim if matches[p] is some(i) {
    folder.may_keep(folder.files[p], folder.entries[i], traces.as_of)
  }

  untouched_files_are_kept(matches, folder, traces)
}
