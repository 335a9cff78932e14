// A block of ten seconds, which may start from 10 to 95.
fn entry_at(id: Size, start: Second?) -> Entry {
  block = Block { target: "M31", length: 10, earliest: 10, latest: 95, priority: 1 }
  Entry { id, name: "{id}", digest: "", block, start }
}

// A valid file for each block that isn't withdrawn.
fn files_for(entries: [Entry]) -> List<Submission> {
  entries
    .filter(entry => not entry.is_withdrawn)
    .map(entry => Submission { name: entry.name, digest: "", reading: :block(entry.block) })
}

fn first_plan(entries: List<Entry>, twilight: Second = 200) -> Plan {
  Plan.empty(twilight).followed_by(Draft { twilight, as_of: 0, entries }, files_for(entries))
}

test "blocks may touch, and start at either end of their windows" {
  entries = [entry_at(1, 20), entry_at(2, 10), entry_at(3, none), entry_at(4, 95)]
  expect first_plan(entries, 106).entries == entries
}

test "a start outside the window is refused, and so is an end at twilight" {
  expect first_plan([entry_at(1, each(9, 96))]) fails :outside_limits
  expect first_plan([entry_at(1, 90)], 100) fails :outside_limits
}

test "an overlap is refused" {
  expect first_plan([
    entry_at(1, 20),
    entry_at(2, 50),
    entry_at(3, each(11, 20, 29)),
  ]) fails :overlap
}

fn after_a_block_at_20(as_of: Second, entries: List<Entry>) -> Plan {
  first_plan([entry_at(1, 20)])
    .followed_by(Draft { twilight: 200, as_of, entries }, files_for(entries))
}

test "a block may move until it has started, and then only be renamed or withdrawn" {
  expect after_a_block_at_20(20, [entry_at(1, 40)]).as_of == 20
  renamed = Entry { ..entry_at(1, 20), name: "new", is_withdrawn: true }
  expect after_a_block_at_20(21, [renamed]).as_of == 21

  var shorter = entry_at(1, 20)
  shorter.block.length = 5
  changed = each(entry_at(1, 40), entry_at(1, none), entry_at(2, 20), shorter)
  expect after_a_block_at_20(21, [changed]) fails :past_changed
  expect after_a_block_at_20(21, []) fails :past_changed
}

test "nothing is added to the past, and time doesn't run backward" {
  expect after_a_block_at_20(50, [entry_at(1, 20), entry_at(2, 49)]) fails :past_changed
  later = after_a_block_at_20(50, [entry_at(1, 20)])
  expect later.followed_by(Draft { twilight: 200, as_of: 15, entries: [] }, []) fails :past_changed
}

test "a block that's listed twice is refused, and so is a file with two blocks" {
  twice = Entry { ..entry_at(1, each(none, 50)), name: "other" }
  expect first_plan([entry_at(1, 20), entry_at(2, none), twice]) fails :listed_twice
  expect first_plan([entry_at(1, 20), twice]) fails :listed_twice
  expect first_plan([entry_at(1, 20), Entry { ..entry_at(2, none), name: "1" }]) fails :listed_twice

  // A withdrawn block's name is free for another.
  reused = [Entry { ..entry_at(1, 20), is_withdrawn: true }, Entry { ..entry_at(2, 50), name: "1" }]
  expect after_a_block_at_20(21, reused).entries == reused
}

test "a draft that leaves out a file, or has a block that no file asks for, is refused" {
  entries = [entry_at(1, 20), entry_at(2, none)]
  before = first_plan(entries)
  files = files_for(entries) + [Submission { name: "c", digest: "", reading: :problem("no") }]
  draft = Draft {
    twilight: 200,
    as_of: 0,
    entries,
    rejected: [Rejected { name: "c", problem: "no" }],
  }

  expect before.followed_by(draft, files).entries == entries

  var outdated = entry_at(2, none)
  outdated.block.priority = 9
  wrong: List<Entry> = each(
    [],
    [entry_at(1, 20)],
    [entry_at(2, none)],
    [entry_at(1, 20), outdated],
    entries + [entry_at(3, 50)],
    entries + [Entry { ..entry_at(3, 50), is_withdrawn: true }],
  )
  expect before.followed_by(Draft { ..draft, entries: wrong }, files) fails :file_mismatch
  expect before.followed_by(Draft { ..draft, rejected: [] }, files) fails :file_mismatch
}

test "a block may touch a closure, but only run during one if it has started" {
  entries = [entry_at(1, 20)]
  (from, until, is_clear): (Second, Second?, Bool) = each(
    (10, 20, true),
    (30, none, true),
    (10, 21, false),
    (29, 40, false),
    (22, 23, false),
    (0, none, false),
  )
  dome = Dome { closures: [Closure { from, until, why: "rain" }] }
  draft = Draft { twilight: 200, as_of: each(20, 21), entries, dome }
  if is_clear or draft.as_of == 21 {
    expect first_plan(entries).followed_by(draft, files_for(entries)).dome == dome
  } else {
    expect first_plan(entries).followed_by(draft, files_for(entries)) fails :during_closure
  }
}
