// Works out which file is which block, after any number of renames, edits and withdrawals.
pub module

import model/blocks { Block }
import model/times { Second }
import ./plans { Entry, Rejected }

// A file in the submission folder. It has no digest if it couldn't be read.
pub data Submission { name: Text, digest: Text?, reading: Reading }
pub type Reading = block(Block) | problem(Text)

// The ways to recognize a block's file, surest first. Valid contents come before names, so a block
// follows its file even if another file takes its old name. Unfinished contents come after names,
// since every slow save passes through the same ones. A new file with a withdrawn block's name is a
// new block, but one with its last good contents is that block again.
table Clue    | uses_name: Bool | uses_digest: Bool {
  unchanged   | true            | true   // It has its last good contents.
  renamed     | false           | true   // It's valid, and its old name was vacated.
  saved_again | true            | false  // It was unfinished.
  displaced   | false           | true   // It's valid, and a new file has its old name.
  edited      | true            | false  // It was valid.
  left_over   | false           | true   // It was renamed while unfinished.
  put_back    | false           | true   // It has started, and its last good contents are back.
}

fn Clue.key(self, name: Str, digest: Text?) -> (Text, Text?) {
  (if @uses_name { copy name } else { "" }, if @uses_digest { digest } else { none })
}

fn Clue.is_for_entry(self, entry: Entry, vacated: Set<Text>, as_of: Second) -> Bool {
  match self {
    :put_back => entry.starts_before(as_of)
    _ if entry.is_withdrawn => false
    :renamed => vacated.has(entry.name)
    :saved_again => entry.last_good_digest is not none
    :unchanged | :displaced | :edited | :left_over => true
  }
}

// `strays` has the digest, if it's known, of each file that was in the folder with no block.
fn Clue.is_for_file(self, submission: Submission, strays: Map<Text, Text?>) -> Bool {
  is_valid = submission.reading is :block(_)
  match self {
    :unchanged | :renamed | :put_back => is_valid
    :displaced => is_valid and not strays.has(submission.name)
    :left_over => match strays.get(submission.name) {
      none => true
      some(was) => was is not none and was != submission.digest
    }
    :saved_again | :edited => true
  }
}

fn Clue.digest_of(self, entry: Entry) -> Text {
  if self is :unchanged | :put_back { entry.good_digest() } else { entry.digest }
}

// The names of valid files that are now gone, or hold contents that another has just given up.
fn vacated_names(entries: [Entry], submissions: [Submission]) -> Set<Text> {
  digests = Map.of(submissions, file => (copy file.name, copy file.digest))
  changed = entries.filter(entry => {
    is_unchanged = digests.get(entry.name) is some(digest) and digest == entry.digest
    entry.last_good_digest is none and not is_unchanged
  })

  given_up = Set.of(changed.map(entry => copy entry.digest))
  var vacated = Set<Text>()
  for entry in changed {
    is_vacated = match digests.get(entry.name) {
      none => true
      some(now) => now is some(digest) and given_up.has(digest)
    }

    if is_vacated { vacated.add(entry.name) }
  }

  vacated
}

// Returns, for each file, the position of its entry, or none if it's new. No two files share one.
// `entries` and `rejected` are the last plan's.
internal fn match_files(
  entries: [Entry],
  rejected: [Rejected],
  submissions: [Submission],
  as_of: Second,
) -> List<Size?> {
  present = entries.filter(entry => not entry.is_withdrawn)
  vacated = vacated_names(present, submissions)
  var strays = Map.of(rejected, file => (copy file.name, copy file.digest))
  for entry in present { _ = strays.swap_remove(entry.name) }

  var matches = List<Size?>.filled(submissions.size, none)
  var is_taken = List.filled(entries.size, false)
  for clue in Clue.all {
    var candidates = Map<(Text, Text?), List<Size>>()
    for index, entry in reverse entries {
      if is_taken[index] or not clue.is_for_entry(entry, vacated, as_of) { continue }
      candidates.get_or_insert(clue.key(entry.name, clue.digest_of(entry)), []).push(index)
    }

    for position, submission in submissions {
      if matches[position] is not none or not clue.is_for_file(submission, strays) { continue }
      edit alike = candidates.get(clue.key(submission.name, submission.digest)) else continue
      index = alike.pop() else continue
      matches[position] = index
      is_taken[index] = true
    }
  }

  matches
}
