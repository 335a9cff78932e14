// What's different between two plans, and why.
import logging
import model/times { Second }
import scheduling/plans { Entry, Plan }
import ./wording

pub type Action =
  | scheduled
  | moved
  | unscheduled
  | started
  | edited
  | renamed
  | withdrawn
  | restored
  | ignored

// `from` and `to` are the block's starts, where the action changes them.
pub data Change {
  action: Action,
  name: Text,
  from: Second? = none,
  to: Second? = none,
  reason: Text,
}

pub fn between(before: Plan, after: Plan) -> List<Change> {
  var found = List<Change>()
  kept = Set.of(after.entries.map(entry => entry.id))
  for was in before.entries {
    if kept.has(was.id) { continue }
    found.push(Change {
      action: :withdrawn,
      name: was.name,
      from: was.start,
      reason: "its file is gone",
    })
  }

  earlier = Map.of(before.entries, entry => (entry.id, copy entry))
  for entry in after.entries {
    if earlier.get(entry.id) is some(was) {
      found.append(file_changes(was, entry))
      if entry.start != was.start { found.push(placement(was.start, entry)) }
      if entry.starts_before(after.as_of) and not was.starts_before(before.as_of) {
        found.push(Change {
          action: :started,
          name: entry.name,
          to: entry.start,
          reason: "its time has come",
        })
      }
    } else {
      found.push(placement(none, entry))
    }
  }

  known = Map.of(before.rejected, file => (copy file.name, copy file.problem))
  for file in after.rejected {
    if known.get(file.name) != file.problem {
      found.push(Change { action: :ignored, name: file.name, reason: file.problem })
    }
  }

  found
}

fn placement(from: Second?, entry: Entry) -> Change {
  action: Action = if entry.start is none {
    :unscheduled
  } else if from is none {
    :scheduled
  } else {
    :moved
  }

  Change { action, name: entry.name, from, to: entry.start, reason: wording.reason(entry.reason) }
}

fn file_changes(was: Entry, entry: Entry) -> List<Change> {
  var found = List<Change>()
  name = entry.name
  if name != was.name {
    found.push(Change { action: :renamed, name, reason: "it was {was.name}" })
  }

  if entry.is_withdrawn and not was.is_withdrawn {
    found.push(Change { action: :withdrawn, name, reason: "it has started, so it keeps its time" })
  }

  if was.is_withdrawn and not entry.is_withdrawn {
    found.push(Change { action: :restored, name, reason: "it has started, so it isn't repeated" })
  }

  if entry.block != was.block and entry.start == was.start {
    reason = if entry.start is none {
      "still unscheduled: {wording.reason(entry.reason)}"
    } else {
      "it keeps its start"
    }

    found.push(Change { action: :edited, name, reason })
  }

  found
}

// One line for each change.
pub fn text(all: [Change]) -> Text { wording.columns(all.map(row)) }

fn row(change: Change) -> List<Text> {
  starts = match (change.from, change.to) {
    (some(from), some(to)) => "{times.clock(from)} -> {times.clock(to)}"
    (some(from), none) => "was at {times.clock(from)}"
    (none, some(to)) => "at {times.clock(to)}"
    (none, none) => ""
  }

  [change.action.name, change.name, starts, change.reason]
}

// Logs one record for the replan, and one for each change. They share `as_of`.
pub fn log(plan: Plan, all: [Change]) {
  as_of = times.date_and_clock(plan.as_of)
  scheduled = plan.entries.count(entry => entry.start is not none)
  logging.log(
    :info,
    "replanned",
    [("as_of", "{as_of}")],
    [
      ("scheduled", scheduled),
      ("unscheduled", plan.entries.size - scheduled),
      ("moved", all.count(change => change.action is :moved)),
    ],
  )

  for change in all {
    var fields: List<(LogLine, LogLine)> = [("as_of", "{as_of}"), ("file", "{change.name}")]
    if change.from is some(from) { fields.push(("from", "{times.date_and_clock(from)}")) }
    if change.to is some(to) { fields.push(("to", "{times.date_and_clock(to)}")) }
    fields.push(("reason", "{change.reason}"))
    level: logging.Level = if change.action is :unscheduled | :ignored { :warn } else { :info }
    logging.log(level, "{change.action}", fields)
  }
}
