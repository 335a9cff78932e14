// Decides which blocks get the rest of the night, when they don't all fit.
import model/closures { ClosedTime }
import ./timelines { Job, Timeline }

internal data Request { job: Job, priority: Int }

// Both Maps are keyed by a job's id. `gave_way_to` has the id of the job that moved or displaced
// it.
internal data Arrangement { starts: Map<Size, Int>, gave_way_to: Map<Size, Size> }

// Starts from the old plan, and lets in the other requests from the highest priority down. Among
// equals, one that had a place goes first, and then the one that arrived first.
internal fn arrange(requests: [Request], closed: ClosedTime = ClosedTime([])) -> Arrangement {
  ranked = requests.sorted_by(one => (-i128(one.priority), one.job.home is none, one.job.id))
  var timeline = old_plan(ranked, closed), gave_way_to = Map<Size, Size>()
  var starts = starts_in(timeline)
  had_places = Set.of(starts.keys())

  // One change can open the way for another. Each raises the priorities that are scheduled, or
  // else puts a block back where it was, so this ends.
  loop {
    var has_changed = false
    for request in ranked {
      if starts.has(request.job.id) { continue }
      timeline = admit(timeline, request, ranked, starts, had_places) else continue
      before = replace(edit starts, starts_in(timeline))
      for id in disturbed(ranked, before, starts) { gave_way_to[id] = request.job.id }

      // Whatever made room for a job that's now dropped has made room for this one.
      for _, edit rival in gave_way_to {
        if not starts.has(rival) { rival = request.job.id }
      }

      has_changed = true
    }

    if timeline.undo_needless_moves() {
      starts = starts_in(timeline)
    } else if not has_changed {
      return Arrangement { starts, gave_way_to }
    }
  }
}

// An edit may have made a block run into the next, so the later ones get their places first.
fn old_plan(ranked: [Request], closed: ClosedTime) -> Timeline {
  var timeline = Timeline(closed)
  for request in reverse ranked.sorted_by(one => one.job.home else 0) {
    _ = timeline.add_at_home(request.job)
  }

  timeline
}

fn starts_in(timeline: Timeline) -> Map<Size, Int> {
  Map.of(timeline.slots, slot => (slot.job.id, slot.start))
}

// Returns the timeline with the newcomer in it. If there's no other way, it takes out every lower
// priority, and then puts back as many of them as fit, including any that an earlier newcomer
// displaced.
fn admit(
  timeline: Timeline,
  newcomer: Request,
  ranked: [Request],
  starts: Map<Size, Int>,
  had_places: Set<Size>,
) -> Timeline? {
  var with_all = copy timeline
  if with_all.add(newcomer.job) { return with_all }

  lower = ranked[ranked.partition_point(one => one.priority >= newcomer.priority)..].filter(
    one => starts.has(one.job.id) or had_places.has(one.job.id)
  )
  if not lower.any(one => starts.has(one.job.id)) { return none }
  lower_ids = Set.of(lower.map(one => one.job.id))
  var rebuilt = timeline.keeping(job => not lower_ids.has(job.id))
  if not rebuilt.add(newcomer.job) { return none }
  for request in lower { _ = rebuilt.add(request.job) }
  rebuilt
}

// The jobs that have just left their old starts, or lost their places altogether.
fn disturbed(ranked: [Request], before: Map<Size, Int>, after: Map<Size, Int>) -> List<Size> {
  ranked.filter_map(one => {
    was = try before.get(one.job.id)
    now = after.get(one.job.id)
    if now is none or (one.job.home == was and now != was) { one.job.id } else { none }
  })
}
