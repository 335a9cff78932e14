// Plays generated nights, and checks each plan against the spec's words, a second at a time.
import json
import random
import model/blocks { Block }
import model/closures { Closure, Dome }
import model/times { Second }
import ./identity { Submission }
import ./plans { Entry, Plan }
import ./replanning { Night, TwilightTooEarly, replan }

const twilight = 40

type Name = a | b | c | d | e | f | g | h
data Wish { length: u8, earliest: u8, slack: u8, priority: u8 }

type Step =
  | save(Name, Wish)
  | save_several(List<Wish>)
  | resize_all(seed: u8)
  | spoil(Name, is_readable: Bool)
  | duplicate(Name, Name)
  | withdraw(Name)
  | rename(Name, Name)
  | wait(u8)
  | set_clock_back(u8)
  | restart(twilight: u8, notice: u8)
  | close(from: u8, length: u8)
  | lift(index: u8)

fn file_for(name: Str, wish: Wish, serial: Int) -> Submission {
  earliest = Int(wish.earliest) % twilight
  block = Block {
    target: "star {serial}",
    length: wish.length % 9 + 1,
    earliest,
    latest: earliest + wish.slack % 25,
    priority: wish.priority % 4,
  }

  Submission { name, digest: "{block}", reading: :block(block) }
}

fn covers(entry: Entry, second: Int) -> Bool {
  entry.start is some(start) and start <= second < start + entry.block.length
}

fn has_started(entry: Entry, now: Second) -> Bool { entry.start is some(start) and start < now }

fn meets_closure(start: Int, length: Int, night: Night) -> Bool {
  for second in start..start + length {
    if night.dome.closures.any(one => one.from <= second < (one.until else second + 1)) {
      return true
    }
  }

  false
}

fn is_in_window(block: Block, start: Int, night: Night) -> Bool {
  block.earliest <= start <= block.latest and start + block.length < night.twilight
}

// Whether the block could be at `start`, with only the closures and `others` to keep clear of.
fn could_start(block: Block, start: Int, night: Night, others: [Entry]) -> Bool {
  if not is_in_window(block, start, night) { return false }
  if meets_closure(start, block.length, night) { return false }
  for second in start..start + block.length {
    if others.any(other => covers(other, second)) { return false }
  }

  true
}

fn live_entry(plan: Plan, name: Str) -> Entry? {
  plan.entries.first_where(entry => entry.name == name and not entry.is_withdrawn)
}

// Each valid file is in the plan once, each other file is under "Not taken", and that's all.
fn check_files(plan: Plan, files: [Submission], now: Second) {
  for file in files {
    found = plan.entries.filter(entry => entry.name == file.name and not entry.is_withdrawn)
    is_taken = found.any(entry => file.reading == :block(entry.block))
    expect plan.rejected.count(one => one.name == file.name) == if is_taken { 0 } else { 1 }
    expect found.size <= 1
    if file.reading is :block(_) {
      expect is_taken or found.any(entry => has_started(entry, now))
    }
  }

  expect plan.rejected.all(one => files.any(file => file.name == one.name))
  for entry in plan.entries {
    expect plan.entries.count(other => other.id == entry.id) == 1
    if entry.is_withdrawn {
      expect has_started(entry, now)
    } else {
      expect files.any(file => file.name == entry.name)
    }
  }
}

fn check_places(plan: Plan, night: Night, now: Second) {
  opening = now + night.notice
  for entry in plan.entries {
    others = plan.entries.filter(other => other.id != entry.id)
    if entry.start is some(start) {
      heeded = if start < now { Night { ..night, dome: Dome {} } } else { copy night }
      expect could_start(entry.block, start, heeded, others)
      continue
    }

    // No gap would hold it, even if every lower priority that hasn't started were dropped.
    firm = others.filter(one => has_started(one, now) or one.block.priority >= entry.block.priority)
    for start in opening..night.twilight { expect not could_start(entry.block, start, night, firm) }

    first = max(opening, entry.block.earliest)
    match entry.reason {
      :window_closed => expect entry.block.latest < opening
      :too_near_twilight => expect first + entry.block.length >= night.twilight
      :no_room | :gave_way_to(_) | :dome_closed(_) => {}
      else => panic("{entry.name} has no place, and the reason is {entry.reason}")
    }
  }
}

fn check_change(before: Plan, after: Plan, night: Night, now: Second) {
  // No block is added or brought forward without notice.
  for entry in after.entries {
    start = entry.start else continue
    was = before.entries.first_where(one => one.id == entry.id)
    expect start >= now + night.notice or (was?.start is some(old_start) and old_start <= start)
  }

  // A block is only said to have given way if it has just lost its place, or hasn't changed since.
  for entry in after.entries {
    if entry.start is not none or entry.reason is not :gave_way_to(_) { continue }
    was = before.entries.first_where(one => one.id == entry.id) else panic("it never had a place")
    expect was.start is not none or (was.block == entry.block and was.reason == entry.reason)
  }

  for was in before.entries {
    found = after.entries.first_where(entry => entry.id == was.id)
    if has_started(was, now) {
      expect found?.start == was.start and found?.block == was.block
    }

    old_start = was.start else continue
    entry = found else continue
    if entry.start == old_start { continue }

    // `check_dome_reasons` has the blocks that are in a closure's way.
    if is_in_the_way(entry, old_start, night) { continue }

    // Its own edit may have ruled out its old start, even with the others as they were.
    neighbors = before.entries.filter(other => other.id != was.id)
    if entry.block != was.block and not could_start(entry.block, old_start, night, neighbors) {
      continue
    }

    // It only left its start because that's taken, and it says by whom, unless twilight took it.
    others = after.entries.filter(other => other.id != entry.id)
    expect not could_start(entry.block, old_start, night, others)
    if old_start + entry.block.length >= night.twilight {
      expect entry.start is none or entry.reason is :twilight_changed
      continue
    }

    :gave_way_to(name) = entry.reason else panic("{entry.name} moved for no reason")
    rival = live_entry(after, name) else panic("no {name}")
    expect rival.id != entry.id and rival.start is not none
    if entry.start is none { expect rival.block.priority > entry.block.priority }
  }
}

fn is_in_the_way(entry: Entry, start: Int, night: Night) -> Bool {
  is_in_window(entry.block, start, night) and meets_closure(start, entry.block.length, night)
}

// The dome is the reason for each block that's in a closure's way, or that closures alone keep out.
// Any other that has that reason had it already, and if it's still waiting, its old place is
// closed.
fn check_dome_reasons(before: Plan, after: Plan, night: Night, now: Second) {
  for entry in after.entries {
    if has_started(entry, now) { continue }
    was = before.entries.first_where(one => one.id == entry.id)
    span = free_span(entry, was?.start, night, now)
    if span.first > span.last {
      expect entry.reason is :window_closed | :too_near_twilight
    } else if (was?.start is some(start) and is_in_the_way(entry, start, night))
        or not fits_in_some_order([span], night) {
      expect entry.reason is :dome_closed(_)
    } else if entry.reason is :dome_closed(lost) {
      expect was?.reason == entry.reason and was?.start == entry.start
      expect entry.start is not none
        or (lost is some(start) and meets_closure(start, entry.block.length, night))
    }
  }
}

// A block's length, and the first and last starts that it's allowed.
data Span { id: Size, length: Int, first: Int, last: Int, has_started: Bool = false }

fn span_at(entry: Entry, start: Int) -> Span {
  Span { id: entry.id, length: entry.block.length, first: start, last: start }
}

fn free_span(entry: Entry, old_start: Second?, night: Night, now: Second) -> Span {
  if old_start is some(start) and start < now {
    return Span { ..span_at(entry, start), has_started: true }
  }

  Block { length, earliest, latest, .. } = entry.block
  opening = now + night.notice
  first = max(earliest, min(opening, old_start else opening))
  Span { id: entry.id, length, first, last: min(latest, night.twilight - 1 - length) }
}

fn fits_in_some_order(spans: [Span], night: Night, from: Int = 0) -> Bool {
  if spans.any(span => span.last < max(from, span.first)) { return false }
  spans.is_empty() or spans.any(next => {
    var start = max(from, next.first)
    while start <= next.last and not next.has_started and meets_closure(start, next.length, night) {
      start += 1
    }

    start <= next.last
      and fits_in_some_order(spans.filter(one => one.id != next.id), night, start + next.length)
  })
}

fn old_start_of(entry: Entry, before: Plan) -> Second? {
  before.entries.first_where(one => one.id == entry.id)?.start
}

// With up to nine blocks to come, none has moved that could have stayed along with those that did.
fn check_moves(before: Plan, after: Plan, night: Night, now: Second) {
  placed = after.entries.filter(entry => entry.start is not none)
  if placed.count(entry => not has_started(entry, now)) > 9 { return }
  for moved in placed {
    home = old_start_of(moved, before) else continue
    if moved.start == home or not could_start(moved.block, home, night, []) { continue }
    spans = placed.map(entry => {
      old_start = old_start_of(entry, before)
      if old_start is some(start)
          and start >= now
          and (entry.start == start or entry.id == moved.id) {
        span_at(entry, start)
      } else {
        free_span(entry, old_start, night, now)
      }
    })

    expect not fits_in_some_order(spans, night)
  }
}

// With up to nine blocks to come, each has a place exactly if it fits with those that outrank it.
fn check_choice(before: Plan, after: Plan, night: Night, now: Second) {
  if after.entries.count(entry => not has_started(entry, now)) > 9 { return }

  // Whoever wins a tie, none is left out that fits with all those that it couldn't push out.
  for entry in after.entries.filter(one => one.start is none) {
    firm = after.entries.filter(one => {
      has_started(one, now)
        or (one.start is not none and one.block.priority >= entry.block.priority)
    })

    spans = (firm + [entry]).map(one => free_span(one, old_start_of(one, before), night, now))
    expect not fits_in_some_order(spans, night)
  }

  // One that has to look for a new place, after an edit, a closure or an earlier twilight, may lose
  // a tie.
  has_lost_a_start = after.entries.any(entry => {
    home = old_start_of(entry, before) else return false
    if home < now { return false }
    not could_start(entry.block, home, night, before.entries.filter(one => one.id != entry.id))
  })

  if has_lost_a_start { return }
  var kept = List<Span>()
  for entry in after.entries.sorted_by(one => {
    (not has_started(one, now), -one.block.priority, old_start_of(one, before) is none, one.id)
  }) {
    span = free_span(entry, old_start_of(entry, before), night, now)
    expect (entry.start is not none) == fits_in_some_order(kept + [span], night)
    if entry.start is not none { kept.push(span) }
  }
}

fn starts(plan: Plan) -> List<(Size, Second?)> {
  plan.entries.map(entry => (entry.id, entry.start))
}

// Reading the same folder again changes nothing, except that a block which has just lost a start
// within the notice may be found too late for another, or for any that the dome is open for.
fn check_repeat(before: Plan, after: Plan, again: Plan, night: Night) {
  expect again.as_of == after.as_of and again.rejected == after.rejected
  expect again.entries.size == after.entries.size
  for index, entry in after.entries {
    repeated = again.entries[index]
    was = before.entries.first_where(one => one.id == entry.id)
    was_due = was?.start is some(start) and start < after.as_of + night.notice
    is_late =
      was_due and repeated.reason is :window_closed | :too_near_twilight | :dome_closed(none)
    expect repeated
      == Entry { ..entry, reason: if is_late { repeated.reason } else { entry.reason } }
  }

  check_places(again, night, again.as_of)
}

// What the step itself may do to the blocks. `files` is the folder as it was before.
fn check_step(step: Step, files: [Submission], before: Plan, after: Plan) {
  match step {
    :rename(from, to) => {
      moving = files.first_where(file => file.name == from.name) else return
      if moving.digest is none or files.any(file => file.name == to.name) { return }
      expect after.entries == before.entries.map(entry => {
        is_moving = entry.name == from.name and not entry.is_withdrawn
        Entry { ..entry, name: if is_moving { to.name } else { entry.name } }
      })
    }
    :spoil(_, _) => {
      expect starts(after) == starts(before)
      expect after.entries.map(one => copy one.block) == before.entries.map(one => copy one.block)
    }
    :wait(_) | :set_clock_back(_) => expect starts(after) == starts(before)
    :save(_, _) | :save_several(_) | :resize_all(_) => {}
    :duplicate(_, _) | :restart(_, _) | :withdraw(_) | :close(_, _) | :lift(_) => {}
  }

  // Only a rename or a withdrawal parts a block from its file's name.
  for was in before.entries {
    if was.is_withdrawn { continue }
    if step is :rename(from, to) and (was.name == from.name or was.name == to.name) { continue }
    if step is :withdraw(name) and was.name == name.name {
      expect after.entries.all(entry => entry.id != was.id or entry.is_withdrawn)
    } else {
      expect live_entry(after, was.name)?.id == was.id
    }
  }
}

fn put(edit files: List<Submission>, take file: Submission) {
  files.retain(other => other.name != file.name)
  files.push(file)
}

fn play(first_notice: Second, steps: [Step]) {
  var night = Night { twilight, notice: first_notice }
  var plan = Plan.empty(twilight), files = List<Submission>(), clock: Second = 0
  var settled = copy plan  // What the plan would be after a step that did nothing.
  for serial, step in steps {
    old_files = copy files
    match step {
      :save(name, wish) => put(edit files, file_for(name.name, wish, serial))
      :save_several(wishes) => if files.size < 20 {
        for index, wish in wishes.first_items(6) {
          files.push(file_for("{serial}-{index}", wish, serial))
        }
      }
      :resize_all(seed) => {
        var rng = random.new(seed)
        for edit file in files {
          :block(was) = file.reading else continue
          block = Block { ..was, target: "{file.name} {serial}", length: Second(rng.below(9)) + 1 }
          file = Submission { name: file.name, digest: "{block}", reading: :block(block) }
        }
      }
      :spoil(name, is_readable) => {
        digest: Text? = if is_readable { "half of {serial}" } else { none }
        put(edit files, Submission { name: name.name, digest, reading: :problem("not yet") })
      }
      :duplicate(from, to) => if old_files.first_where(one => one.name == from.name) is some(file) {
        put(edit files, Submission { ..file, name: to.name })
      }
      :withdraw(name) => files.retain(file => file.name != name.name)
      :rename(from, to) => {
        files.retain(file => file.name != to.name)
        for edit file in files {
          if file.name == from.name { file.name = to.name }
        }
      }
      :wait(seconds) => clock += seconds % 6
      :set_clock_back(seconds) => clock = max(clock - seconds % 6, 0)
      :restart(dawn, notice) => {
        asked = Night { ..night, twilight: twilight / 2 + dawn % twilight, notice: notice % 8 }
        if plan.entries.any(entry => {
          entry.start is some(start)
            and start < plan.as_of
            and start + entry.block.length >= asked.twilight
        }) {
          expect replan(plan, files, asked, clock) fails TwilightTooEarly { .. }
          continue
        }

        night = asked
        plan = json.decode_saved<Plan>(json.encode(plan))
      }
      :close(from, length) => {
        start = from % twilight
        until: Second? = if length % 12 == 11 { none } else { start + length % 12 + 1 }
        night.dome.closures.push(Closure { from: start, until, why: "rain" })
      }
      :lift(index) => if night.dome.closures.size > 0 {
        _ = night.dome.closures.remove(index % night.dome.closures.size)
      }
    }

    next = replan(plan, files, night, clock)
    now = max(clock, plan.as_of)
    expect next.as_of == now
    check_files(next, files, now)
    check_places(next, night, now)
    check_change(plan, next, night, now)
    check_dome_reasons(plan, next, night, now)
    check_moves(plan, next, night, now)
    check_choice(plan, next, night, now)
    check_step(step, old_files, settled, next)
    again = replan(next, files, night, clock)
    check_repeat(plan, next, again, night)
    (plan, settled) = (next, again)
  }
}

test "every plan of a night keeps the rules" (steps: List<Step>) {
  set_time_limit(120s)
  play(each(0, 5), steps)
}

test "so does every plan of a night that's full from the start" (
  wishes: [Wish; 8],
  steps: List<Step>,
) {
  set_time_limit(120s)
  play(each(0, 5), List.filled_by(8, n => Step.save(Name.all[n], wishes[n])) + steps)
}

// Generated values lean small, so these blocks are drawn evenly.
fn play_evenly(seed: u64, dawn: Second, count: Size, is_cloudy: Bool = false) {
  require dawn > 0

  var night = Night { twilight: dawn, notice: 0 }
  var rng = random.new(seed), plan = Plan.empty(night.twilight), files = List<Submission>()
  for serial in 0..count {
    earliest = Second(rng.below(night.twilight))
    block = Block {
      target: "star {serial}",
      length: Second(rng.below(9)) + 1,
      earliest,
      latest: earliest + [0, 5, 20, 40][rng.below(4)],
      priority: rng.below(5),
    }

    files.push(Submission { name: "{serial}", digest: "{block}", reading: :block(block) })
    if rng.below(2) == 0 { continue }  // It arrives with the next one.
    if is_cloudy { change_weather(edit night, edit rng) }
    next = replan(plan, files, night, 0)
    check_files(next, files, 0)
    check_places(next, night, 0)
    check_change(plan, next, night, 0)
    check_dome_reasons(plan, next, night, 0)
    check_moves(plan, next, night, 0)
    check_choice(plan, next, night, 0)
    plan = next
  }
}

fn change_weather(edit night: Night, edit rng: random.Rng) {
  night.dome.closures.retain(_ => rng.below(4) > 0)
  for _ in 0..rng.below(3) {
    from = Second(rng.below(night.twilight))
    night.dome.closures.push(Closure { from, until: Second(from + 1 + rng.below(5)), why: "cloud" })
  }
}

fn play_short_nights(seed: u64) {
  for offset in 0..8 { play_evenly(seed +% u64(offset), 30, 9) }
}

test "so does every plan of a short night" (seed: u64) {
  set_time_limit(120s)
  play_short_nights(seed)
}

test "and of one with a rare tie between displaced blocks" {
  play_short_nights(8230454757806334749)
}

// With more than nine blocks in the plan, the scheduler no longer tries every order.
test "so does every plan of a crowded night" (seed: u64) {
  set_time_limit(120s)
  play_evenly(seed, 70, 30)
}

test "and of nights on which closures come and go" (seed: u64) {
  set_time_limit(120s)
  for offset in 0..8 { play_evenly(seed +% u64(offset), 36, 9, is_cloudy: true) }
  play_evenly(seed, 70, 30, is_cloudy: true)
}

test "a block that has a free gap moves nothing" (wishes: List<Wish>, wish: Wish) {
  night = Night { twilight, notice: 0 }
  var files = List<Submission>()
  for index, one in wishes.first_items(8) { files.push(file_for("{index}", one, index)) }
  before = replan(Plan.empty(twilight), files, night, 0)
  newcomer = file_for("new", wish, 99)
  :block(block) = newcomer.reading else panic("it's a block")
  gap = List
    .filled_by(twilight, start => start)
    .first_where(start => could_start(block, start, night, before.entries))
  if gap is none { return }

  after = replan(before, files + [newcomer], night, 0)
  expect starts(after)[..files.size] == starts(before) and after.entries[files.size].start == gap
}

// With over a hundred blocks in the plan, a newcomer no longer takes out every lower priority.
test "batches of rising priority keep the rules on a long night" (seed: u64) {
  set_time_limit(120s)
  var night = Night { twilight: 220, notice: 0 }
  var rng = random.new(seed), plan = Plan.empty(night.twilight), files = List<Submission>()
  for batch, count in [125, 10, 10] {
    for _ in 0..count {
      earliest = Second(max(rng.below(night.twilight) - 20, 0))
      block = Block {
        target: "star {files.size}",
        length: Second(rng.below(3)) + 1,
        earliest,
        latest: earliest + [5, 20, 40, 220][rng.below(4)],
        priority: batch + rng.below(3),
      }

      files.push(Submission { name: "{files.size}", digest: "{block}", reading: :block(block) })
    }

    change_weather(edit night, edit rng)
    next = replan(plan, files, night, 0)
    check_places(next, night, 0)
    check_change(plan, next, night, 0)
    check_dome_reasons(plan, next, night, 0)
    plan = next
  }
}
