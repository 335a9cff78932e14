// Plays generated nights, and checks each plan against the spec's words, a second at a time.
import model/blocks { Block }
import model/times { Second }
import ./identity { Submission }
import ./plans { Entry, Plan }
import ./replanning { Night, replan }

const twilight = 40

type Name = a | b | c | d | e | f | g | h
data Wish { length: u8, earliest: u8, slack: u8, priority: u8 }

type Step =
  | save(Name, Wish)
  | save_several(List<Wish>)
  | withdraw(Name)
  | rename(Name, Name)
  | wait(u8)

fn file_for(name: Str, wish: Wish, serial: Int) -> Submission {
  earliest = Int(wish.earliest) % twilight
  block = Block {
    target: "star {serial}",
    length: wish.length % 9 + 1,
    earliest,
    latest: earliest + wish.slack % 25,
    priority: wish.priority % 4,
  }

  Submission { name, digest: "{block}", reading: :block(block) }
}

fn covers(entry: Entry, second: Int) -> Bool {
  entry.start is some(start) and start <= second < start + entry.block.length
}

fn has_started(entry: Entry, now: Second) -> Bool { entry.start is some(start) and start < now }

// Whether the block could be at `start`, with only `others` to keep clear of.
fn could_start(block: Block, start: Int, now: Second, others: [Entry]) -> Bool {
  if start < now or start < block.earliest or start > block.latest { return false }
  if start + block.length >= twilight { return false }
  for second in start..start + block.length {
    if others.any(other => covers(other, second)) { return false }
  }

  true
}

fn check_plan(plan: Plan, files: [Submission], now: Second) {
  expect plan.entries.filter(entry => not entry.is_withdrawn).map(entry => copy entry.name).sorted()
    == files.map(file => copy file.name).sorted()
  for entry in plan.entries {
    others = plan.entries.filter(other => other.id != entry.id)
    expect others.size == plan.entries.size - 1
    if entry.start is some(start) {
      expect could_start(entry.block, start, 0, others)
    } else {
      // No gap would hold it, even if every lower priority that hasn't started were dropped.
      firm =
        others.filter(one => has_started(one, now) or one.block.priority >= entry.block.priority)
      for start in 0..twilight { expect not could_start(entry.block, start, now, firm) }
    }

    if not has_started(entry, now) {
      expect files.any(file => file.name == entry.name and file.reading == :block(entry.block))
    }
  }
}

fn check_change(before: Plan, after: Plan, now: Second) {
  for was in before.entries {
    found = after.entries.first_where(entry => entry.id == was.id)
    if has_started(was, now) {
      expect found?.start == was.start and found?.block == was.block
    }

    old_start = was.start else continue
    entry = found else continue
    if entry.start == old_start or entry.block != was.block { continue }

    // It only left its start because that's taken, and it says by whom.
    others = after.entries.filter(other => other.id != entry.id)
    expect not could_start(entry.block, old_start, now, others)
    :gave_way_to(name) = entry.reason else panic("{entry.name} moved for no reason")
    rival = others.first_where(other => other.name == name and not other.is_withdrawn)
      else panic("no {name}")
    if entry.start is none { expect rival.block.priority > entry.block.priority }
  }
}

fn starts(plan: Plan) -> List<(Size, Second?)> {
  plan.entries.map(entry => (entry.id, entry.start))
}

test "every plan of a night keeps the rules" (steps: List<Step>) {
  night = Night { twilight, notice: 0 }
  var plan = Plan.empty(twilight), files = List<Submission>(), now: Second = 0
  for serial, step in steps {
    var is_only_a_rename = false
    match step {
      :save(name, wish) => {
        files.retain(file => file.name != name.name)
        files.push(file_for(name.name, wish, serial))
      }
      :save_several(wishes) => if files.size < 20 {
        for index, wish in wishes.first_items(6) {
          files.push(file_for("{serial}-{index}", wish, serial))
        }
      }
      :withdraw(name) => files.retain(file => file.name != name.name)
      :rename(from, to) => {
        is_only_a_rename = not files.any(file => file.name == to.name)
        files.retain(file => file.name != to.name)
        for edit file in files {
          if file.name == from.name { file.name = to.name }
        }
      }
      :wait(seconds) => now += seconds % 6
    }

    next = replan(plan, files, night, now)
    check_plan(next, files, now)
    check_change(plan, next, now)
    if is_only_a_rename { expect starts(next) == starts(plan) }
    expect replan(next, files, night, now) == next
    plan = next
  }
}

test "a block that has a free gap moves nothing" (wishes: List<Wish>, wish: Wish) {
  night = Night { twilight, notice: 0 }
  var files = List<Submission>()
  for index, one in wishes.first_items(8) { files.push(file_for("{index}", one, index)) }
  before = replan(Plan.empty(twilight), files, night, 0)
  newcomer = file_for("new", wish, 99)
  :block(block) = newcomer.reading else panic("it's a block")
  gap = List
    .filled_by(twilight, start => start)
    .first_where(start => could_start(block, start, 0, before.entries))
  if gap is none { return }

  after = replan(before, files + [newcomer], night, 0)
  expect starts(after)[..files.size] == starts(before) and after.entries[files.size].start == gap
}
