// While a file is on the move, or its subfolder can't be listed, it "stands": it's taken to be as
// the last plan had it.
pub module

import model/file_names { subfolder_with_slash }
import model/times { Second }
import ./identity { Submission }
import ./ownership
import ./plans { Entry, Plan }
import ./replanning { Night }

// `listed` has every name in the listing. `standing` has files, and subfolders like "ann/".
pub data Sight { listed: Set<Text>, standing: Set<Text> }

pub fn is_standing(name: Str, sight: Sight) -> Bool {
  (sight.standing.has(name) or sight.standing.has(subfolder_with_slash(name)))
    and not sight.listed.has(name)
}

spec fn stands_for(file: Submission, was: Entry) -> Bool {
  ownership.is_untouched(file, was) and if file.reading is :block(block) { block == was.block }
}

spec fn are_standing(found: Map<Text, Submission>, sight: Sight) -> Bool {
  every name, file in found {
    file.name == name
      and is_standing(name, sight)
      and (file.digest is not none or not ownership.is_valid(file))
  }
}

// The files that the plan knows of, and that now stand as it had them.
pub fn files(plan: Plan, sight: Sight) -> List<Submission> {
  claim ownership.is_listing(result)
  claim every file in result { is_standing(file.name, sight) }
  claim every was in plan.entries {
    if not was.is_withdrawn and is_standing(was.name, sight) {
      any file in result { stands_for(file, was) }
    }
  }

  var found = Map<Text, Submission>()
  for row in plan.rejected {
    invariant are_standing(found, sight)

    if not is_standing(row.name, sight) { continue }
    found[row.name] = Submission {
      name: row.name,
      digest: row.digest,
      reading: :problem(row.problem),
      old_problem: row.problem,
    }
  }

  for done, entry in plan.entries {
    invariant are_standing(found, sight)
    invariant every i in 0..done {
      was = plan.entries[i]
      if not was.is_withdrawn and is_standing(was.name, sight) {
        found.get(was.name) is some(file) and stands_for(file, was)
      }
    }

    if entry.is_withdrawn or not is_standing(entry.name, sight) { continue }
    was_valid = entry.last_good_digest is none
    found[entry.name] = Submission {
      name: entry.name,
      digest: entry.digest,
      reading: if was_valid { :block(entry.block) } else { :problem("it was unfinished") },
      old_problem: found.get(entry.name)?.old_problem,
    }
  }

  found.values()
}

// Whatever the rest of the folder holds, a block that's out of reach isn't withdrawn, renamed or
// given to another file, and asks for what it did.
pub proof fn blocks_stand(
  plan: Plan,
  seen: [Submission],
  all: [Submission],
  unread: [Text],
  sight: Sight,
  night: Night,
  now: Second,
) {
  require ownership.is_listing(all), ownership.are_apart(all, unread)
  require files(plan, sight) returns _ and all == seen + files(plan, sight)
  claim if replanning.replan(plan, all, night, now, unread) returns next {
    every was in plan.entries {
      if not was.is_withdrawn and is_standing(was.name, sight) {
        any entry in next.entries {
          entry.id == was.id and plans.is_block_of(entry, was.name) and entry.block == was.block
        }
      }
    }
  }
}
