// While a subfolder can't be listed, its files are taken to be as the last plan found them.
pub module

import model/file_names { subfolder }
import ./identity { Submission }
import ./ownership
import ./plans { Entry, Plan }

// `listed` has every name in the listing, where a subfolder that can't be listed is like "ann/".
pub fn is_out_of_reach(name: Str, listed: Set<Text>) -> Bool {
  listed.has(subfolder(name)) and not listed.has(name)
}

spec fn stands_for(file: Submission, was: Entry) -> Bool {
  ownership.is_untouched(file, was) and if file.reading is :block(block) { block == was.block }
}

// The files that the plan knows of, and that are now out of reach.
pub fn files(plan: Plan, listed: Set<Text>) -> List<Submission> {
  claim ownership.is_listing(result)
  claim every file in result { is_out_of_reach(file.name, listed) }
  claim every was in plan.entries {
    if not was.is_withdrawn and is_out_of_reach(was.name, listed) {
      any file in result { stands_for(file, was) }
    }
  }

  var found = Map<Text, Submission>()
  for row in plan.rejected {
    if not is_out_of_reach(row.name, listed) { continue }
    found[row.name] = Submission {
      name: row.name,
      digest: row.digest,
      reading: :problem(row.problem),
      old_problem: row.problem,
    }
  }

  for entry in plan.entries {
    if entry.is_withdrawn or not is_out_of_reach(entry.name, listed) { continue }
    was_valid = entry.last_good_digest is none
    found[entry.name] = Submission {
      name: entry.name,
      digest: entry.digest,
      reading: if was_valid { :block(entry.block) } else { :problem("it was unfinished") },
      old_problem: found.get(entry.name)?.old_problem,
    }
  }

  found.values()
}
