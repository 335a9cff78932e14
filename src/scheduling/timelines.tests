import random
import model/closures { Closure }

fn job(id: Size, length: Length, earliest: Second, latest: Second, home: Second? = none) -> Job {
  Job { id, length, earliest, latest, home }
}

// An empty timeline, with the dome closed between each pair of times.
fn around(closed: [(Second, Second)]) -> Timeline {
  Timeline(ClosedTime(closed.map(((from, until)) => Closure { from, until, why: "rain" })))
}

// Puts each of `planned` at its old start, adds the newcomer, and lists the result as "id@start".
fn after_adding(planned: [Job], newcomer: Job, closed: [(Second, Second)] = []) -> Text {
  var timeline = around(closed)
  for one in planned { expect timeline.add_at_home(one) }
  if not timeline.add(newcomer) { return "no room" }
  timeline.slots.map(slot => "{slot.job.id}@{slot.start}").join(" ")
}

test "a new block takes the first gap that holds it, and nothing moves" {
  planned = [job(1, 10, 0, 99, 5), job(2, 10, 0, 99, 25)]
  expect after_adding(planned, job(3, 10, 0, 99)) == "1@5 3@15 2@25"
  expect after_adding(planned, job(3, 11, 0, 99)) == "1@5 2@25 3@35"
}

test "neighbors slide both ways, and no further than they must" {
  planned = [job(1, 10, 0, 10, 10), job(2, 10, 20, 30, 20)]
  expect after_adding(planned, job(3, 6, 17, 17)) == "1@7 3@17 2@23"
}

test "a block that has to move goes the shorter way" {
  planned = [job(1, 10, 0, 99, 20)]
  expect after_adding(planned, job(2, 10, 27, 27)) == "1@17 2@27"
  expect after_adding(planned, job(2, 10, 13, 13)) == "2@13 1@23"
  expect after_adding(planned, job(2, 10, 12, 29)) == "1@19 2@29"
  expect after_adding(planned, job(2, 10, 11, 28)) == "2@11 1@21"
}

test "moving one block to the end is better than sliding three" {
  planned = [job(1, 10, 0, 99, 0), job(2, 10, 0, 99, 10), job(3, 10, 0, 99, 20)]
  expect after_adding(planned, job(4, 5, 0, 0)) == "4@0 2@10 3@20 1@30"
}

test "a block jumps over one that can't move" {
  planned = [job(1, 10, 0, 99, 0), job(2, 10, 10, 10, 10)]
  expect after_adding(planned, job(3, 10, 0, 0)) == "3@0 2@10 1@20"
}

test "a block that has grown moves itself, if that saves moving two others" {
  planned = [job(2, 10, 10, 15, 10), job(3, 10, 20, 25, 20)]
  expect after_adding(planned, job(1, 15, 0, 99, 0)) == "2@10 3@20 1@30"
}

test "there's no room if the others' windows don't allow it" {
  expect after_adding([job(1, 10, 0, 9, 0)], job(2, 10, 0, 9)) == "no room"
}

type Small = Int where 0 <= it <= 30
data Sketch { length: Small, earliest: Small, slack: Small, home: Small? }

test "adding keeps every job, in its window and clear of the others" (sketches: List<Sketch>) {
  var timeline = around([]), added = List<Int>()
  for id, sketch in sketches {
    before = copy timeline
    latest = sketch.earliest + sketch.slack
    if timeline.add(job(id, sketch.length % 8 + 1, sketch.earliest, latest, sketch.home)) {
      added.push(id)
    } else {
      expect timeline == before
    }

    expect timeline.slots.map(slot => Int(slot.job.id)).sorted() == added
    for index, slot in timeline.slots {
      expect slot.job.earliest <= slot.start <= slot.job.latest
      expect index == 0 or timeline.slots[index - 1].end() <= slot.start
    }
  }
}

test "three blocks that fit in only one order" {
  planned = [job(1, 1, 2, 11, 2), job(2, 5, 0, 7, 3)]
  expect after_adding(planned, job(3, 5, 2, 5)) == "2@0 3@5 1@10"
}

test "a few blocks are reordered in the middle of a long night, and the rest stay put" {
  var planned = List.filled_by(30, id => job(id, 1, id, id, id))
  planned.extend([job(41, 1, 32, 41, 32), job(42, 5, 30, 37, 33)])
  planned.extend(List.filled_by(30, id => job(50 + id, 1, 50 + id, 50 + id, 50 + id)))
  expect after_adding(planned, job(43, 5, 32, 35)).contains(" 29@29 42@30 43@35 41@40 50@50 ")
}

fn is_clear(job: Job, start: Int, closed: [(Second, Second)]) -> Bool {
  closed.all(((from, until)) => start + job.length <= from or until <= start)
}

fn fits_in_some_order(jobs: [Job], from: Int, closed: [(Second, Second)] = []) -> Bool {
  jobs.is_empty() or jobs.any(first => {
    var start = max(from, first.earliest)
    while not is_clear(first, start, closed) { start += 1 }
    start <= first.latest
      and fits_in_some_order(jobs.filter(one => one != first), start + first.length, closed)
  })
}

test "among nine blocks, one is refused only if no order would hold it" (sketches: [Sketch; 9]) {
  var timeline = around([]), added = List<Job>()
  for id, sketch in sketches {
    one = job(
      id,
      sketch.length % 8 + 1,
      sketch.earliest,
      sketch.earliest + sketch.slack,
      sketch.home,
    )
    fits = fits_in_some_order(added + [one], 0)
    expect timeline.add(one) == fits
    if fits { added.push(one) }
  }
}

test "a block may touch a closure at either end, and skips a gap that's too short" {
  expect after_adding([], job(1, 10, 0, 99), [(10, 20)]) == "1@0"
  expect after_adding([], job(1, 10, 1, 99), [(10, 20), (29, 40)]) == "1@40"
  expect after_adding([], job(1, 10, 1, 39), [(10, 20), (29, 40)]) == "no room"
}

test "a block that's in a closure's way goes to its nearer side" {
  expect after_adding([], job(1, 10, 0, 99, 25), [(30, 60)]) == "1@20"
  expect after_adding([], job(1, 10, 0, 99, 45), [(30, 60)]) == "1@60"
}

test "a block that slides toward a closure goes over it" {
  expect after_adding([job(1, 10, 0, 99, 0)], job(2, 5, 0, 0), [(12, 20)]) == "2@0 1@20"
  expect after_adding([job(1, 10, 0, 20, 20)], job(2, 5, 25, 25), [(12, 20)]) == "1@2 2@25"
}

test "nine blocks fill three gaps exactly, in whatever order they come" (seed: u64) {
  var lengths: List<Length> = [5, 6, 8, 10, 14, 15, 17, 20, 25], rng = random.new(seed)
  rng.shuffle(edit lengths)
  var timeline = around([(30, 60), (100, 120), (170, 999)])
  for id, length in lengths { expect timeline.add(job(id, length, 0, 170)) }
}

test "around any closures, one of nine blocks is refused only if no order would hold it" (
  seed: u64,
) {
  set_time_limit(120s)
  var rng = random.new(seed)
  closed = List.filled_by(rng.below(12), _ => {
    from = Second(rng.below(60))
    (from, Second(from + 1 + rng.below(4)))
  })

  var timeline = around(closed), added = List<Job>()
  for id in 0..9 {
    earliest = Second(rng.below(30))
    home: Second? = if rng.below(2) == 0 { Second(rng.below(60)) } else { none }
    one = job(id, Second(rng.below(8)) + 1, earliest, Second(earliest + rng.below(30)), home)
    fits = fits_in_some_order(added + [one], 0, closed)
    expect timeline.add(one) == fits
    if fits { added.push(one) }

    expect timeline.slots.size == added.size
    for index, slot in timeline.slots {
      expect slot.job.earliest <= slot.start <= slot.job.latest
      expect is_clear(slot.job, slot.start, closed)
      expect index == 0 or timeline.slots[index - 1].end() <= slot.start
    }
  }
}
