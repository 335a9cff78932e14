// Works out which file is which block, after any number of renames, edits and withdrawals.
pub module

part proofs/identity

import model/blocks { Block }
import model/file_names
import model/times { Second }
import ./ownership { Folder }
import ./plans { Entry, Rejected }

// A file in the submission folder. It has no digest if it couldn't be read.
pub data Submission {
  name: Text,
  digest: Text?,
  reading: Reading,
  old_problem: Text? = none,  // Its row under "Not taken", if it stands as the last plan had it.
}

pub type Reading = block(Block) | problem(Text)

// The ways to recognize a block's file, surest first. Valid contents come before names, so a block
// follows its file even if another file takes its old name. Unfinished contents come after names,
// since every slow save passes through the same ones. A new file with a withdrawn block's name is a
// new block, but one in its folder with the contents that it started with is that block again.
// A file has to share `name_part` with the block's name, and hold that version of its contents.
table Clue    | name_part: NamePart | version: Version {
  unchanged   | :whole              | :last_good  // It has its last good contents.
  renamed     | :nothing            | :last_read  // It's valid, and its old name was vacated.
  saved_again | :whole              | :any        // It was unfinished.
  displaced   | :nothing            | :last_read  // It's valid, and a new file has its old name.
  edited      | :whole              | :any        // It was valid.
  left_over   | :nothing            | :last_read  // It was renamed while unfinished.
  put_back    | :subfolder          | :at_start   // What it started with is back in its folder.
}

type NamePart = whole | subfolder | own_name | nothing
type Version = last_read | last_good | at_start | any

fn NamePart.of(self, name: Str) -> Text {
  match self {
    :whole => name
    :subfolder => file_names.subfolder_with_slash(name)
    :own_name => file_names.own_name(name)
    :nothing => ""
  }
}

// An entry and a file match if they have the same key.
fn Clue.entry_key(self, entry: Entry, kept: NamePart) -> (Text, Text?) {
  digest: Text? = match @version {
    :last_read => entry.digest
    :last_good => entry.good_digest()
    :at_start => entry.digest_at_start()
    :any => none
  }

  (kept.of(entry.name), digest)
}

fn Clue.file_key(self, file: Submission, kept: NamePart) -> (Text, Text?) {
  (kept.of(file.name), if @version is :any { none } else { file.digest })
}

fn Clue.is_for_entry(self, entry: Entry, vacated: Set<Text>, as_of: Second) -> Bool {
  match self {
    :put_back => entry.starts_before(as_of)
    _ if entry.is_withdrawn => false
    :renamed => vacated.has(entry.name)
    :saved_again => entry.last_good_digest is not none
    :unchanged | :displaced | :edited | :left_over => true
  }
}

// `strays` has the digest, if it's known, of each file that was in the folder with no block.
fn Clue.is_for_file(self, submission: Submission, strays: Map<Text, Text?>) -> Bool {
  is_valid = submission.reading is :block(_)
  match self {
    :unchanged | :renamed | :put_back => is_valid
    :displaced => is_valid and not strays.has(submission.name)
    :left_over => match strays.get(submission.name) {
      none => true
      some(was) => was is not none and was != submission.digest
    }
    :saved_again | :edited => true
  }
}

// The names of valid files that are now gone, or hold contents that another has just given up.
fn vacated_names(entries: [Entry], submissions: [Submission]) -> Set<Text> {
  claim every name in result {
    any entry in entries { entry.name == name and entry.last_good_digest is none }
  }

  claim every entry in entries {
    if entry.last_good_digest is none and every file in submissions { file.name != entry.name } {
      result.has(entry.name)
    }
  }

  digests = Map.of(submissions, file => (copy file.name, copy file.digest))
  changed = entries.filter(entry => {
    is_unchanged = digests.get(entry.name) is some(digest) and digest == entry.digest
    entry.last_good_digest is none and not is_unchanged
  })

  given_up = Set.of(changed.map(entry => copy entry.digest))
  var vacated = Set<Text>()
  for entry in changed {
    is_vacated = match digests.get(entry.name) {
      none => true
      some(now) => now is some(digest) and given_up.has(digest)
    }

    if is_vacated { vacated.add(entry.name) }
  }

  vacated
}

// What the last plan and the folder show, beyond any one file and any one entry.
data Traces { vacated: Set<Text>, strays: Map<Text, Text?>, as_of: Second }

spec fn Clue.fits(self, entry: Entry, file: Submission, traces: Traces) -> Bool {
  @is_for_entry(entry, traces.vacated, traces.as_of)
    and @is_for_file(file, traces.strays)
    and @entry_key(entry, @name_part) == @file_key(file, @name_part)
}

// For each file, the position of the entry that it has been given so far.
type Matching { matches: List<Size?>, is_taken: List<Bool> }
  claim every found in @matches {
    if found is some(index) { index < @is_taken.size and @is_taken[index] }
  }
  claim every index in 0..@is_taken.size {
    if @is_taken[index] {
      any found in @matches { found == index }
    }
  }
  claim is_one_to_one(@matches)

internal spec fn is_one_to_one(matches: [Size?]) -> Bool {
  every p in 0..matches.size {
    every q in 0..p { matches[p] is none or matches[p] != matches[q] }
  }
}

// Pairs off the files and entries that are still free, for as long as the clue fits any two whose
// names have `kept` in common.
fn Matching.pair_by(
  edit self,
  clue: Clue,
  kept: NamePart,
  entries: [Entry],
  submissions: [Submission],
  traces: Traces,
) {
  proved require kept == clue.name_part or clue.name_part is :nothing
  proved require @matches.size == submissions.size and @is_taken.size == entries.size
  claim @matches.size == submissions.size and @is_taken.size == entries.size
  claim every p in 0..submissions.size {
    if (old @matches)[p] is not none {
      @matches[p] == (old @matches)[p]
    } else if @matches[p] is some(i) {
      clue.fits(entries[i], submissions[p], traces)
    }
  }

  claim every p in 0..submissions.size {
    every i in 0..entries.size {
      if kept == clue.name_part and clue.fits(entries[i], submissions[p], traces) {
        @matches[p] is not none or @is_taken[i]
      }
    }
  }

  var candidates = Map<(Text, Text?), List<Size>>()
  for index, entry in reverse entries {
    invariant holds_only_free(candidates, clue, kept, entries, @is_taken, traces, index)
    invariant holds_every_free(candidates, clue, kept, entries, @is_taken, traces, index)

    if @is_taken[index] or not clue.is_for_entry(entry, traces.vacated, traces.as_of) { continue }
    candidates.get_or_insert(clue.entry_key(entry, kept), []).push(index)
  }

  for position, submission in submissions {
    invariant @matches.size == submissions.size and @is_taken.size == entries.size
    invariant holds_only_free(candidates, clue, kept, entries, @is_taken, traces, 0)
    invariant holds_every_free(candidates, clue, kept, entries, @is_taken, traces, 0)
    invariant every found in @matches {
      if found is some(index) { index < @is_taken.size and @is_taken[index] }
    }

    invariant every index in 0..@is_taken.size {
      if @is_taken[index] {
        any found in @matches { found == index }
      }
    }

    invariant is_one_to_one(@matches)
    invariant every p in 0..submissions.size {
      if (old @matches)[p] is not none {
        @matches[p] == (old @matches)[p]
      } else if @matches[p] is some(i) {
        clue.fits(entries[i], submissions[p], traces)
      }
    }

    invariant every p in 0..position {
      every i in 0..entries.size {
        if kept == clue.name_part and clue.fits(entries[i], submissions[p], traces) {
          @matches[p] is not none or @is_taken[i]
        }
      }
    }

    if @matches[position] is not none or not clue.is_for_file(submission, traces.strays) {
      continue
    }

    edit alike = candidates.get(clue.file_key(submission, kept)) else continue
    index = alike.pop() else continue
    @matches[position] = index
    @is_taken[index] = true
  }
}

fn surest_matches(entries: [Entry], submissions: [Submission], traces: Traces) -> List<Size?> {
  claim is_one_to_one(result) and is_surest(result, entries, submissions, traces, Clue.all.size)

  var matching = Matching {
    matches: List.filled(submissions.size, none),
    is_taken: List.filled(entries.size, false),
  }

  for count, clue in Clue.all {
    invariant matching.is_taken.size == entries.size
    invariant is_surest(matching.matches, entries, submissions, traces, count)

    // Among files with the same contents, what a rename has left of the name decides.
    if clue.name_part is :nothing {
      matching.pair_by(clue, :subfolder, entries, submissions, traces)
      matching.pair_by(clue, :own_name, entries, submissions, traces)
    }

    matching.pair_by(clue, clue.name_part, entries, submissions, traces)
  }

  matching.matches
}

fn find_traces(
  entries: [Entry],
  rejected: [Rejected],
  submissions: [Submission],
  as_of: Second,
) -> Traces {
  claim are_traces_of(result, Folder { entries, rejected, files: submissions })
    and result.as_of == as_of

  present = entries.filter(entry => not entry.is_withdrawn)
  var strays = Map.of(rejected, file => (copy file.name, copy file.digest))
  for entry in present { _ = strays.swap_remove(entry.name) }
  Traces { vacated: vacated_names(present, submissions), strays, as_of }
}

// Returns, for each file, the position of its entry, or none if it's new. No two files share one.
// `entries` and `rejected` are the last plan's.
internal fn match_files(
  entries: [Entry],
  rejected: [Rejected],
  submissions: [Submission],
  as_of: Second,
) -> List<Size?> {
  proved require plans.has_no_repeats(entries), submissions.all_distinct(file => file.name)
  claim result.size == submissions.size and is_one_to_one(result)
  claim every p in 0..submissions.size {
    if result[p] is some(i) {
      i < entries.size
        and Folder { entries, rejected, files: submissions }.may_keep(
          submissions[p],
          entries[i],
          as_of,
        )
    }
  }

  claim every p in 0..submissions.size {
    every i in 0..entries.size {
      if Folder { entries, rejected, files: submissions }.must_keep(submissions[p], entries[i]) {
        result[p] == i
      }
    }
  }

  traces = find_traces(entries, rejected, submissions, as_of)
  matches = surest_matches(entries, submissions, traces)
  spec folder = Folder { entries, rejected, files: submissions }
  prove every p in 0..submissions.size {
    every i in 0..entries.size {
      if folder.must_keep(submissions[p], entries[i]) { matches[p] == i }
    }
  } by {
    keeps_what_it_must(matches, folder, traces, p, i)
  }

  prove every p in 0..submissions.size {
    if matches[p] is some(i) { folder.may_keep(submissions[p], entries[i], as_of) }
  } by {
    keeps_only_what_it_may(matches, folder, traces, p)
  }

  matches
}
