// What's different between two plans, and why.
import logging
import model/closures { ClosedTime, Closure }
import model/times { Second }
import scheduling/plans { Entry, Plan }
import ./wording

pub type Action =
  | scheduled
  | moved
  | unscheduled
  | started
  | edited
  | renamed
  | withdrawn
  | restored
  | ignored
  | closed
  | lifted
  | interrupted

// `from` and `to` are the block's starts, where the action changes them.
pub data Change {
  action: Action,
  name: Text,
  from: Second? = none,
  to: Second? = none,
  reason: Text,
  closure: Closure? = none,  // The one that has come or gone.
}

spec fn reports(all: [Change], from: Second?, entry: Entry) -> Bool {
  any change in all {
    change.name == entry.name
      and change.from == from
      and change.to == entry.start
      and change.reason == wording.reason(entry.reason)
  }
}

// If the block is new, or has gained, changed or lost its start, both starts are given with why.
spec fn reports_start(all: [Change], before: Plan, entry: Entry) -> Bool {
  (every was in before.entries {
    was.id != entry.id or was.start == entry.start or reports(all, was.start, entry)
  }) and ((any was in before.entries { was.id == entry.id }) or reports(all, none, entry))
}

pub fn between(before: Plan, after: Plan) -> List<Change> {
  claim every entry in after.entries { reports_start(result, before, entry) }

  // Nor does a block leave the plan without a word.
  claim every was in before.entries {
    (any entry in after.entries { entry.id == was.id })
      or any change in result { change.action is :withdrawn and change.name == was.name }
  }

  var found = dome_changes(before, after)
  found.append(removals(before, after))
  found.append(block_changes(before, after))
  found.append(interruptions(before, after) + new_problems(before, after))
  found
}

fn dome_changes(before: Plan, after: Plan) -> List<Change> {
  (earlier, now) = (before.dome.closures, after.dome.closures)
  var found = only_in(earlier, now, :lifted) + only_in(now, earlier, :closed)
  if after.dome.problem != before.dome.problem and wording.complaint(after.dome) is some(reason) {
    found.push(Change { action: :ignored, name: closures.file_name, reason })
  }

  found
}

// A change for each of `all` that has no match of its own in `others`.
fn only_in(all: [Closure], others: [Closure], action: Action) -> List<Change> {
  var unmatched = Map<Closure, Int>(), found = List<Change>()
  for closure in others { unmatched.increment(closure) }
  for closure in all {
    if edit unmatched.get(closure) is some(count) and count > 0 {
      count -= 1
    } else {
      found.push(Change { action, name: closures.file_name, reason: closure.why, closure })
    }
  }

  found
}

fn interruptions(before: Plan, after: Plan) -> List<Change> {
  (earlier, now) = (ClosedTime(before.dome.closures), ClosedTime(after.dome.closures))
  known = Map.of(before.entries, was => (was.id, was.seconds_closed(earlier)))
  after.entries.filter_map(entry => {
    seconds = entry.seconds_closed(now)
    if seconds == 0 or known.get(entry.id) == seconds { return none }
    Change { action: :interrupted, name: entry.name, reason: wording.interruption(seconds) }
  })
}

fn removals(before: Plan, after: Plan) -> List<Change> {
  claim every was in before.entries {
    (any entry in after.entries { entry.id == was.id })
      or any change in result { change.action is :withdrawn and change.name == was.name }
  }

  kept = Set.of(after.entries.map(entry => entry.id))
  before.entries.filter(was => not kept.has(was.id)).map(was => Change {
    action: :withdrawn,
    name: was.name,
    from: was.start,
    reason: "its file is gone",
  })
}

fn block_changes(before: Plan, after: Plan) -> List<Change> {
  claim every entry in after.entries { reports_start(result, before, entry) }

  var found = List<Change>()
  earlier = Map.of(before.entries, entry => (entry.id, copy entry))
  for done, entry in after.entries {
    invariant every i in 0..done { reports_start(found, before, after.entries[i]) }

    if earlier.get(entry.id) is some(was) {
      found.append(file_changes(was, entry))
      if entry.start != was.start { found.push(placement(was.start, entry)) }
      if entry.starts_before(after.as_of) and not was.starts_before(before.as_of) {
        found.push(Change {
          action: :started,
          name: entry.name,
          to: entry.start,
          reason: "its time has come",
        })
      }
    } else {
      found.push(placement(none, entry))
    }
  }

  found
}

fn new_problems(before: Plan, after: Plan) -> List<Change> {
  known = Map.of(before.rejected, file => (copy file.name, copy file.problem))
  after.rejected
    .filter(file => known.get(file.name) != file.problem)
    .map(file => Change { action: :ignored, name: file.name, reason: file.problem })
}

fn placement(from: Second?, entry: Entry) -> Change {
  action: Action = if entry.start is none {
    :unscheduled
  } else if from is none {
    :scheduled
  } else {
    :moved
  }

  Change { action, name: entry.name, from, to: entry.start, reason: wording.reason(entry.reason) }
}

fn file_changes(was: Entry, entry: Entry) -> List<Change> {
  var found = List<Change>()
  name = entry.name
  if name != was.name {
    found.push(Change { action: :renamed, name, reason: "it was {was.name}" })
  }

  if entry.is_withdrawn and not was.is_withdrawn {
    found.push(Change { action: :withdrawn, name, reason: "it has started, so it keeps its time" })
  }

  if was.is_withdrawn and not entry.is_withdrawn {
    found.push(Change { action: :restored, name, reason: "it has started, so it isn't repeated" })
  }

  if entry.block != was.block and entry.start == was.start {
    reason = if entry.start is none {
      "still unscheduled: {wording.reason(entry.reason)}"
    } else {
      "it keeps its start"
    }

    found.push(Change { action: :edited, name, reason })
  }

  found
}

// One line for each change.
pub fn text(all: [Change]) -> Text { wording.columns(all.map(row)) }

fn row(change: Change) -> List<Text> {
  starts = match (change.from, change.to) {
    (some(from), some(to)) => "{times.clock(from)} -> {times.clock(to)}"
    (some(from), none) => "was at {times.clock(from)}"
    (none, some(to)) => "at {times.clock(to)}"
    (none, none) if change.closure is some(closure) =>
      "{times.date_and_clock(closure.from)} until {wording.until(closure)}"
    (none, none) => ""
  }

  reason = if change.closure is none { change.reason } else { wording.shortened(change.reason) }
  [change.action.name, change.name, starts, reason]
}

// Logs one record for the replan, and one for each change. They share `as_of`.
pub fn log(plan: Plan, all: [Change]) {
  as_of = times.date_and_clock(plan.as_of)
  scheduled = plan.entries.count(entry => entry.start is not none)
  logging.log(
    :info,
    "replanned",
    [("as_of", "{as_of}")],
    [
      ("scheduled", scheduled),
      ("unscheduled", plan.entries.size - scheduled),
      ("moved", all.count(change => change.action is :moved)),
    ],
  )

  for change in all {
    var fields: List<(LogLine, LogLine)> = [("as_of", "{as_of}"), ("file", "{change.name}")]
    if change.from is some(from) { fields.push(("from", "{times.date_and_clock(from)}")) }
    if change.to is some(to) { fields.push(("to", "{times.date_and_clock(to)}")) }
    if change.closure is some(closure) {
      fields.push(("from", "{times.date_and_clock(closure.from)}"))
      fields.push(("until", "{wording.until(closure)}"))
    }

    fields.push(("reason", "{change.reason}"))
    is_trouble = change.action is :unscheduled | :ignored | :interrupted
    level: logging.Level = if is_trouble { :warn } else { :info }
    logging.log(level, "{change.action}", fields)
  }
}
