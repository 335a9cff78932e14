// Works out which file is which block, after any number of renames, edits and withdrawals.
pub module

import model/blocks { Block }
import ./plans { Entry }

// A file in the submission folder. It has no digest if it couldn't be read.
pub data Submission { name: Text, digest: Text?, reading: Reading }
pub type Reading = block(Block) | problem(Text)

// The ways to recognize a block, surest first. Contents come before names, so a block follows its
// file even if another file takes its old name. A new file with a withdrawn block's name is a new
// block, but one with its contents is that block again.
table Clue  | uses_name: Bool | uses_digest: Bool | is_for_withdrawn: Bool {
  untouched | true            | true              | false
  renamed   | false           | true              | false
  edited    | true            | false             | false
  put_back  | false           | true              | true
}

fn Clue.key(self, name: Str, digest: Text?) -> (Text, Text?) {
  (if @uses_name { copy name } else { "" }, if @uses_digest { digest } else { none })
}

// Returns, for each file, the position of its entry, or none if it's new. No two files share one.
internal fn match_files(entries: [Entry], submissions: [Submission]) -> List<Size?> {
  var matches = List<Size?>.filled(submissions.size, none)
  var is_taken = List.filled(entries.size, false)
  for clue in Clue.all {
    var candidates = Map<(Text, Text?), List<Size>>()
    for index, entry in reverse entries {
      if is_taken[index] or entry.is_withdrawn != clue.is_for_withdrawn { continue }
      candidates.get_or_insert(clue.key(entry.name, entry.digest), []).push(index)
    }

    for position, submission in submissions {
      if matches[position] is not none { continue }
      edit alike = candidates.get(clue.key(submission.name, submission.digest)) else continue
      index = alike.pop() else continue
      matches[position] = index
      is_taken[index] = true
    }
  }

  matches
}
