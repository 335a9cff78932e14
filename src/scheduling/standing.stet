// While a subfolder can't be listed, its files are taken to be as the last plan found them.
pub module

import model/file_names { subfolder }
import model/times { Second }
import ./identity { Submission }
import ./ownership
import ./plans { Entry, Plan }
import ./replanning { Night }

// `listed` has every name in the listing, where a subfolder that can't be listed is like "ann/".
pub fn is_out_of_reach(name: Str, listed: Set<Text>) -> Bool {
  listed.has(subfolder(name)) and not listed.has(name)
}

spec fn stands_for(file: Submission, was: Entry) -> Bool {
  ownership.is_untouched(file, was) and if file.reading is :block(block) { block == was.block }
}

spec fn are_out_of_reach(found: Map<Text, Submission>, listed: Set<Text>) -> Bool {
  every name, file in found {
    file.name == name
      and is_out_of_reach(name, listed)
      and (file.digest is not none or not ownership.is_valid(file))
  }
}

// The files that the plan knows of, and that are now out of reach.
pub fn files(plan: Plan, listed: Set<Text>) -> List<Submission> {
  claim ownership.is_listing(result)
  claim every file in result { is_out_of_reach(file.name, listed) }
  claim every was in plan.entries {
    if not was.is_withdrawn and is_out_of_reach(was.name, listed) {
      any file in result { stands_for(file, was) }
    }
  }

  var found = Map<Text, Submission>()
  for row in plan.rejected {
    invariant are_out_of_reach(found, listed)

    if not is_out_of_reach(row.name, listed) { continue }
    found[row.name] = Submission {
      name: row.name,
      digest: row.digest,
      reading: :problem(row.problem),
      old_problem: row.problem,
    }
  }

  for done, entry in plan.entries {
    invariant are_out_of_reach(found, listed)
    invariant every i in 0..done {
      was = plan.entries[i]
      if not was.is_withdrawn and is_out_of_reach(was.name, listed) {
        found.get(was.name) is some(file) and stands_for(file, was)
      }
    }

    if entry.is_withdrawn or not is_out_of_reach(entry.name, listed) { continue }
    was_valid = entry.last_good_digest is none
    found[entry.name] = Submission {
      name: entry.name,
      digest: entry.digest,
      reading: if was_valid { :block(entry.block) } else { :problem("it was unfinished") },
      old_problem: found.get(entry.name)?.old_problem,
    }
  }

  found.values()
}

// Whatever the rest of the folder holds, a block that's out of reach isn't withdrawn, renamed or
// given to another file, and asks for what it did.
pub proof fn blocks_stand(
  plan: Plan,
  seen: [Submission],
  all: [Submission],
  unread: [Text],
  listed: Set<Text>,
  night: Night,
  now: Second,
) {
  require ownership.is_listing(all), ownership.are_apart(all, unread)
  require files(plan, listed) returns _ and all == seen + files(plan, listed)
  claim if replanning.replan(plan, all, night, now, unread) returns next {
    every was in plan.entries {
      if not was.is_withdrawn and is_out_of_reach(was.name, listed) {
        any entry in next.entries {
          entry.id == was.id and plans.is_block_of(entry, was.name) and entry.block == was.block
        }
      }
    }
  }
}
