// Decides which blocks get the rest of the night, when they don't all fit.
import model/closures { ClosedTime }
import ./timelines { Job, Timeline }

internal data Request { job: Job, priority: Int }

// Both Maps are keyed by a job's id. `gave_way_to` has the id of the job that moved or displaced
// it.
internal data Arrangement { starts: Map<Size, Int>, gave_way_to: Map<Size, Size> }

// A night is long while more jobs than this have places, and room is then made by a shorter search,
// which moves somewhat more of them. The limit is about where the full search stops being quick:
// letting in 60 urgent jobs took it a second among 120 others, and 18 seconds among 240.
const max_short_night_places = 100

// What stays the same while a night is being arranged.
data Contest {
  ranked: List<Request>,  // The one with the best right to a place comes first.
  had_places: Set<Size>,  // The jobs whose old starts were still good.
  max_short_places: Size,
}

fn Contest.is_long(self, timeline: Timeline) -> Bool { timeline.slots.size > @max_short_places }

// The order in which requests are tried. On a long night, `admit` doesn't put back every job that
// has been displaced, so those get their turns ahead of their equals. The order is fixed before
// it's known how many will have places, so it goes by whether there are enough requests for that.
fn Contest.turns(self) -> List<Request> {
  may_become_long = @ranked.size > @max_short_places
  if not may_become_long { return @ranked }
  @ranked.sorted_by(one => (-i128(one.priority), not @had_places.has(one.job.id)))
}

// Starts from the old plan, and lets in the other requests from the highest priority down. Among
// equals, one that had a place goes first, and then the one that arrived first. Only a test passes
// `max_short_places`, to try a long night's search on few enough jobs to check it.
internal fn arrange(
  requests: [Request],
  closed: ClosedTime = ClosedTime([]),
  max_short_places: Size = max_short_night_places,
) -> Arrangement {
  ranked = requests.sorted_by(one => (-i128(one.priority), one.job.home is none, one.job.id))
  var timeline = old_plan(ranked, closed), gave_way_to = Map<Size, Size>()
  var starts = starts_in(timeline)
  contest = Contest { ranked, had_places: Set.of(starts.keys()), max_short_places }
  turns = contest.turns()

  // One change can open the way for another. Each raises the priorities that are scheduled, or
  // else puts a block back where it was, so this ends.
  loop {
    var has_changed = false
    for request in turns {
      if starts.has(request.job.id) { continue }
      timeline = contest.admit(request, timeline, starts) else continue
      before = replace(edit starts, starts_in(timeline))
      for id in disturbed(contest.ranked, before, starts) { gave_way_to[id] = request.job.id }

      // Whatever made room for a job that's now dropped has made room for this one.
      for _, edit rival in gave_way_to {
        if not starts.has(rival) { rival = request.job.id }
      }

      has_changed = true
    }

    if timeline.undo_needless_moves() {
      starts = starts_in(timeline)
    } else if not has_changed {
      return Arrangement { starts, gave_way_to }
    }
  }
}

// An edit may have made a block run into the next, so the later ones get their places first.
fn old_plan(ranked: [Request], closed: ClosedTime) -> Timeline {
  var timeline = Timeline(closed)
  for request in reverse ranked.sorted_by(one => one.job.home else 0) {
    _ = timeline.add_at_home(request.job)
  }

  timeline
}

fn starts_in(timeline: Timeline) -> Map<Size, Int> {
  Map.of(timeline.slots, slot => (slot.job.id, slot.start))
}

// Returns the timeline with the newcomer in it. If there's no other way, it takes out lower
// priorities, and then puts back as many of them as fit, including any that an earlier newcomer
// displaced. `starts` has the timeline's starts.
fn Contest.admit(self, newcomer: Request, timeline: Timeline, starts: Map<Size, Int>) -> Timeline? {
  var with_all = copy timeline
  if with_all.add(newcomer.job) { return with_all }

  lower = @ranked[@ranked.partition_point(one => one.priority >= newcomer.priority)..].filter(
    one => starts.has(one.job.id) or @had_places.has(one.job.id)
  )
  last_placed = try lower.find_last_where(one => starts.has(one.job.id))
  if @is_long(timeline) {
    // Those after the last that has a place are left to their own turns.
    in_place_of_lowest(lower[..last_placed + 1], timeline, newcomer)
  } else {
    in_place_of(lower, timeline, newcomer)
  }
}

fn without(requests: [Request], timeline: Timeline) -> Timeline {
  ids = Set.of(requests.map(one => one.job.id))
  timeline.keeping(job => not ids.has(job.id))
}

// Takes out `lower`, adds the newcomer, and then puts back as many of them as fit.
fn in_place_of(lower: [Request], timeline: Timeline, newcomer: Request) -> Timeline? {
  var rebuilt = without(lower, timeline)
  if not rebuilt.add(newcomer.job) { return none }
  for request in lower { _ = rebuilt.add(request.job) }
  rebuilt
}

// As `in_place_of`, for a long night. Putting one job back can take a search of the whole night, so
// this takes out the last of `lower`, then the last two, then four, until there's room.
fn in_place_of_lowest(lower: [Request], timeline: Timeline, newcomer: Request) -> Timeline? {
  var emptied = without(lower, timeline)
  if not emptied.add(newcomer.job) { return none }

  // There's room with all of them out, so this ends once the count reaches their number.
  var count = 1
  loop {
    if in_place_of(lower.last_items(count), timeline, newcomer) is some(found) { return found }
    count *= 2
  }
}

// The jobs that have just left their old starts, or lost their places altogether.
fn disturbed(ranked: [Request], before: Map<Size, Int>, after: Map<Size, Int>) -> List<Size> {
  ranked.filter_map(one => {
    was = try before.get(one.job.id)
    now = after.get(one.job.id)
    if now is none or (one.job.home == was and now != was) { one.job.id } else { none }
  })
}
