// Decides which blocks get the rest of the night, when they don't all fit.
import model/closures { ClosedTime }
import ./timelines { Job, Timeline }

internal data Request { job: Job, priority: Int }

// Both Maps are keyed by a job's id. `gave_way_to` has the id of the job that moved or displaced
// it.
internal data Arrangement { starts: Map<Size, Int>, gave_way_to: Map<Size, Size> }

// Starts from the old plan, and lets in the other requests from the highest priority down. Among
// equals, one that had a place goes first, and then the one that arrived first. A night is long
// while more than `long_night` jobs have places.
internal fn arrange(
  requests: [Request],
  closed: ClosedTime = ClosedTime([]),
  long_night: Size = 100,
) -> Arrangement {
  ranked = requests.sorted_by(one => (-i128(one.priority), one.job.home is none, one.job.id))
  var timeline = old_plan(ranked, closed), gave_way_to = Map<Size, Size>()
  var starts = starts_in(timeline)
  had_places = Set.of(starts.keys())

  // On a long night, `admit` leaves some displaced jobs to be tried here, ahead of their equals.
  turns = ranked.sorted_by(
    one => (-i128(one.priority), ranked.size > long_night and not had_places.has(one.job.id))
  )

  // One change can open the way for another. Each raises the priorities that are scheduled, or
  // else puts a block back where it was, so this ends.
  loop {
    var has_changed = false
    for request in turns {
      if starts.has(request.job.id) { continue }
      timeline = admit(timeline, request, ranked, starts, had_places, long_night) else continue
      before = replace(edit starts, starts_in(timeline))
      for id in disturbed(ranked, before, starts) { gave_way_to[id] = request.job.id }

      // Whatever made room for a job that's now dropped has made room for this one.
      for _, edit rival in gave_way_to {
        if not starts.has(rival) { rival = request.job.id }
      }

      has_changed = true
    }

    if timeline.undo_needless_moves() {
      starts = starts_in(timeline)
    } else if not has_changed {
      return Arrangement { starts, gave_way_to }
    }
  }
}

// An edit may have made a block run into the next, so the later ones get their places first.
fn old_plan(ranked: [Request], closed: ClosedTime) -> Timeline {
  var timeline = Timeline(closed)
  for request in reverse ranked.sorted_by(one => one.job.home else 0) {
    _ = timeline.add_at_home(request.job)
  }

  timeline
}

fn starts_in(timeline: Timeline) -> Map<Size, Int> {
  Map.of(timeline.slots, slot => (slot.job.id, slot.start))
}

// Returns the timeline with the newcomer in it. If there's no other way, it takes out lower
// priorities, and then puts back as many of them as fit, including any that an earlier newcomer
// displaced.
fn admit(
  timeline: Timeline,
  newcomer: Request,
  ranked: [Request],
  starts: Map<Size, Int>,
  had_places: Set<Size>,
  long_night: Size,
) -> Timeline? {
  var with_all = copy timeline
  if with_all.add(newcomer.job) { return with_all }

  lower = ranked[ranked.partition_point(one => one.priority >= newcomer.priority)..].filter(
    one => starts.has(one.job.id) or had_places.has(one.job.id)
  )
  last_placed = try lower.find_last_where(one => starts.has(one.job.id))
  if timeline.slots.size <= long_night { return in_place_of(lower, timeline, newcomer) }

  // Putting each back can take a search of the whole night, so a long one takes out only as many of
  // the lowest as it needs. Those below them that have no place will get their turns in `arrange`.
  candidates = lower[..last_placed + 1]
  var emptied = without(candidates, timeline)
  if not emptied.add(newcomer.job) { return none }
  var count = 1
  loop {
    if in_place_of(candidates.last_items(count), timeline, newcomer) is some(found) { return found }
    count *= 2
  }
}

fn without(requests: [Request], timeline: Timeline) -> Timeline {
  ids = Set.of(requests.map(one => one.job.id))
  timeline.keeping(job => not ids.has(job.id))
}

// Takes out `lower`, adds the newcomer, and then puts back as many of them as fit.
fn in_place_of(lower: [Request], timeline: Timeline, newcomer: Request) -> Timeline? {
  var rebuilt = without(lower, timeline)
  if not rebuilt.add(newcomer.job) { return none }
  for request in lower { _ = rebuilt.add(request.job) }
  rebuilt
}

// The jobs that have just left their old starts, or lost their places altogether.
fn disturbed(ranked: [Request], before: Map<Size, Int>, after: Map<Size, Int>) -> List<Size> {
  ranked.filter_map(one => {
    was = try before.get(one.job.id)
    now = after.get(one.job.id)
    if now is none or (one.job.home == was and now != was) { one.job.id } else { none }
  })
}
