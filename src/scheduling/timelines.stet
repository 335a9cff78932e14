// Finds room for one more block in the rest of the night, disturbing the old plan as little as it
// can. It knows nothing of priorities, and never drops a block.
import model/blocks { Length }
import model/closures { ClosedTime }
import model/times { Second }
import ./orders

// A block that hasn't started. Its window is what's left tonight, and `home` is its start in the
// old plan.
internal data Job { id: Size, length: Length, earliest: Second, latest: Second, home: Second? }

internal data Slot { job: Job, start: Int }

fn Slot.end(self) -> Int { @start + @job.length }

// The slots are in order of time, and clear of the closures.
internal type Timeline { internal readonly slots: List<Slot> = [], closed: Frozen<ClosedTime> }

// A job can go before the slot at `index`, with any start from `low` to `high`, if the others slide
// within their windows. Those two are clear of the closures, but not all between them need be.
data Opening { index: Size, low: Int, high: Int }

internal fn Timeline.new(closed: ClosedTime) -> Timeline { Timeline { closed: Frozen.of(closed) } }

internal fn Timeline.keeping(self, keep: fn(Job) -> Bool) -> Timeline {
  Timeline { slots: @slots.filter(slot => keep(slot.job)), closed: @closed }
}

// Gives the job its old start, if that's free and still in its window.
internal fn Timeline.add_at_home(edit self, job: Job) -> Bool {
  home = job.home else return false
  if @nearest_free_start(job) != home { return false }
  @push_in(job, @index_at(home), home)
  true
}

// Returns false, and changes nothing, if it finds no room.
internal fn Timeline.add(edit self, job: Job) -> Bool {
  // A job that finds its old start free, or is new and finds any, disturbs nothing.
  if @nearest_free_start(job) is some(start) and (job.home is none or job.home == start) {
    @push_in(job, @index_at(start), start)
    return true
  }

  if not @has_time_for(job) { return false }
  var best: Timeline? = none
  for opening in @openings(job) {
    for start in @starts_to_try(job, opening) {
      var slid = copy self
      slid.push_in(job, opening.index, start)
      keep_calmer(edit best, slid)
    }
  }

  for start in @edges(job) {
    if @with_others_lifted(job, start) is some(lifted) { keep_calmer(edit best, lifted) }
  }

  if best is none {
    run_size = min(@slots.size, orders.most_slots - 1)
    for first in 0..=@slots.size - run_size {
      if @with_run_reordered(job, first, first + run_size) is some(reordered) {
        keep_calmer(edit best, reordered)
      }
    }
  }

  self = best else return false
  true
}

// Puts back each job that can have its old start without taking another from its own. Returns
// whether there were any.
internal fn Timeline.undo_needless_moves(edit self) -> Bool {
  var has_changed = false
  for slot in @slots.filter(one => one.job.home is some(home) and home != one.start) {
    self = @with_job_at_home(slot.job) else continue
    has_changed = true
  }

  has_changed
}

// Only the jobs that are new, or have moved already, may make way.
fn Timeline.with_job_at_home(self, job: Job) -> Timeline? {
  var rest = @keeping(other => other.id != job.id)
  for edit slot in rest.slots {
    if slot.job.home == slot.start { slot.job = try slot.job.held_at_home() }
  }

  if not rest.add(try job.held_at_home()) { return none }
  jobs = Map.of(@slots, slot => (slot.job.id, slot.job))
  for edit slot in rest.slots { slot.job = jobs[slot.job.id] }
  rest
}

// The job with no choice but its old start, if that's still in its window.
fn Job.held_at_home(self) -> Job? {
  home = try @home
  if not (@earliest <= home <= @latest) { return none }
  Job { ..self, earliest: home, latest: home }
}

fn keep_calmer(edit best: Timeline?, take candidate: Timeline) {
  if best is some(so_far) and so_far.disturbance() <= candidate.disturbance() { return }
  best = candidate
}

// How many blocks have left their old starts, and then how far they've gone in all.
fn Timeline.disturbance(self) -> (Int, Int) {
  var moved = 0, distance = 0
  for slot in @slots {
    if slot.job.home is some(home) and home != slot.start {
      moved += 1
      distance += (slot.start - home).abs()
    }
  }

  (moved, distance)
}

fn Job.preferred_start(self) -> Second { @home else @earliest }

fn Timeline.first_clear(self, job: Job, soonest: Int) -> Int {
  @closed.first_clear_start(soonest, job.length)
}

fn Timeline.last_clear(self, job: Job, latest: Int) -> Int {
  @closed.last_clear_start(latest, job.length)
}

// The start from `low` to `high` that's nearest to `wanted`, of those that no closure rules out.
fn Timeline.nearest_clear(self, job: Job, wanted: Int, low: Int, high: Int) -> Int? {
  require low <= high

  start = wanted.clamp(low, high)
  (before, after) = (@last_clear(job, start), @first_clear(job, start))
  if after > high {
    return if before >= low { before } else { none }
  }

  if before >= low and start - before <= after - start { before } else { after }
}

fn Timeline.index_at(self, start: Int) -> Size {
  @slots.partition_point(slot => slot.start < start)
}

// The first and the last start that keep a job clear of its neighbors before the slot at `index`.
// They're in the wrong order if the gap is too short.
fn Timeline.gap(self, job: Job, index: Size) -> (Int, Int) {
  first = if index == 0 { job.earliest } else { @slots[index - 1].end() }
  last = if index == @slots.size { job.latest } else { @slots[index].start - job.length }
  (first, last)
}

fn Timeline.nearest_free_start(self, job: Job) -> Int? {
  preferred = job.preferred_start()
  var nearest: Int? = none
  for index in 0..=@slots.size {
    (first, last) = @gap(job, index)
    (low, high) = (max(first, job.earliest), min(last, job.latest))
    if low > high { continue }
    start = @nearest_clear(job, preferred, low, high) else continue
    if nearest is some(found) and (found - preferred).abs() <= (start - preferred).abs() { break }
    nearest = start
  }

  nearest
}

// Whether the lengths fit at all in the job's window, widened by those of the slots in it, and of
// the slots in theirs. On a full night, this spares the search for most of the blocks that are
// waiting.
fn Timeline.has_time_for(self, job: Job) -> Bool {
  var opens = job.earliest, closes = job.latest + job.length, needed: Int = job.length
  var first = @index_at(opens), after = first
  loop {
    slot = if first > 0 and @slots[first - 1].end() > opens {
      first -= 1
      @slots[first]
    } else if after < @slots.size and @slots[after].start < closes {
      after += 1
      @slots[after - 1]
    } else {
      break
    }

    opens = min(opens, slot.job.earliest)
    closes = max(closes, slot.job.latest + slot.job.length)
    needed += slot.job.length
  }

  needed <= closes - opens - @closed.seconds_within(opens, closes)
}

fn Timeline.openings(self, job: Job) -> List<Opening> {
  // The soonest that all the slots before each index could be over, until it's too late for
  // the job.
  var soonest_ends = List.filled(@slots.size + 1, Int.max_value())
  soonest_ends[0] = 0
  for index, slot in @slots {
    if soonest_ends[index] > job.latest { break }
    soonest = @first_clear(slot.job, max(soonest_ends[index], slot.job.earliest))
    soonest_ends[index + 1] = soonest + slot.job.length
  }

  // `deadline` is the latest that the slots from each index on could begin.
  var found = List<Opening>(), deadline = Int.max_value()
  for index in reverse 0..=@slots.size {
    if @slots.get(index) is some(next) {
      deadline = @last_clear(next.job, min(deadline - next.job.length, next.job.latest))
    }

    if deadline - job.length < job.earliest { break }
    (low, high) = (max(soonest_ends[index], job.earliest), min(deadline - job.length, job.latest))
    if low <= high and @first_clear(job, low) <= high {
      found.push(Opening { index, low: @first_clear(job, low), high: @last_clear(job, high) })
    }
  }

  found.reversed()
}

// One of these leaves the job in place, one the slots before it, and one the slots after it.
fn Timeline.starts_to_try(self, job: Job, opening: Opening) -> List<Int> {
  (first, last) = @gap(job, opening.index)
  [job.preferred_start(), @first_clear(job, first), @last_clear(job, last)].filter_map(
    start => @nearest_clear(job, start, opening.low, opening.high)
  )
}

// Puts the job before the slot at `index`, and slides the others just far enough to clear it.
fn Timeline.push_in(edit self, job: Job, index: Size, start: Int) {
  @slots.insert(index, Slot { job, start })
  for i in reverse 0..index {
    if @slots[i].end() <= @slots[i + 1].start { break }
    @slots[i].start = @last_clear(@slots[i].job, @slots[i + 1].start - @slots[i].job.length)
  }

  for i in index + 1..@slots.size {
    if @slots[i - 1].end() <= @slots[i].start { break }
    @slots[i].start = @first_clear(@slots[i].job, @slots[i - 1].end())
  }
}

// The starts in the job's window at which it would touch a slot or an end of that window, or come
// as near to that as the closures allow.
fn Timeline.edges(self, job: Job) -> List<Int> {
  var starts = List<Int>()
  for start in [job.preferred_start(), job.earliest, job.latest] {
    starts.extend([@last_clear(job, start), @first_clear(job, start)])
  }

  for slot in @slots {
    starts.extend([@last_clear(job, slot.start - job.length), @first_clear(job, slot.end())])
  }

  starts.retain(start => job.earliest <= start <= job.latest)
  starts.sort()
  starts.dedup()
  starts
}

// Puts the job at `start`, and finds other places for the slots that were in its way. Unlike
// sliding, this can change the order of the night.
fn Timeline.with_others_lifted(self, job: Job, start: Int) -> Timeline? {
  first = @slots.partition_point(slot => slot.end() <= start)
  after = @index_at(start + job.length)
  var rest = copy self
  rest.slots.remove_range(first, after)
  rest.push_in(job, first, start)

  // The longest are the hardest to place.
  for slot in @slots[first..after].sorted_by(slot => -slot.job.length) {
    if rest.nearest_free_start(slot.job) is some(free) {
      rest.push_in(slot.job, rest.index_at(free), free)
    } else {
      opening = try rest.openings(slot.job).first()
      rest.push_in(slot.job, opening.index, opening.low)
    }
  }

  rest
}

// Fits the job among the slots from `first` up to `after`, in any order. The others stay put.
fn Timeline.with_run_reordered(self, job: Job, first: Size, after: Size) -> Timeline? {
  from = if first == 0 { 0 } else { @slots[first - 1].end() }
  until = if after == @slots.size { Int.max_value() } else { @slots[after].start }
  if job.latest < from or job.earliest + job.length > until { return none }

  var run = copy @slots[first..after]
  run.push(Slot { job, start: job.preferred_start() })
  reordered = try orders.reorder(run.sorted_by(slot => slot.start), from, until, @closed)
  Timeline { slots: copy @slots[..first] + reordered + @slots[after..], closed: @closed }
}
