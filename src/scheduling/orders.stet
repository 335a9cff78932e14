// Tries every order of a few blocks. It finds the fits that sliding and lifting miss.
import model/closures { ClosedTime }
import ./timelines { Slot }

// The work doubles with each one more.
internal const most_slots = 9

// Returns the slots in an order that fits between `from` and `until` and clear of the closures,
// each near the start that it has now. Orders that begin like the present one are tried first.
internal fn reorder(slots: [Slot], from: Int, until: Int, closed: ClosedTime) -> List<Slot>? {
  require slots.size <= most_slots

  if slots.sum(slot => slot.job.length) > until - from - closed.seconds_within(from, until) {
    return none
  }

  var search = Search { until, order: [], dead_ends: List.filled(1 << slots.size, Int.max_value()) }
  if not search.complete(slots, closed, 0, from) { return none }

  // Pull each start in if it would leave no time for the rest, and then push it clear of the last.
  var ordered = search.order.map(index => slots[index]), free_from = from, deadline = until
  for index in reverse 0..ordered.size {
    deadline =
      closed.last_clear_start(last_start(ordered[index], deadline), ordered[index].job.length)
    ordered[index].start = min(ordered[index].start, deadline)
  }

  for edit slot in ordered {
    soonest = max(slot.start, max(free_from, slot.job.earliest))
    slot.start = closed.first_clear_start(soonest, slot.job.length)
    free_from = slot.start + slot.job.length
  }

  ordered
}

fn last_start(slot: Slot, until: Int) -> Int { min(slot.job.latest, until - slot.job.length) }

// A set of slots has one bit for each. `dead_ends` has, for each set that has been placed, the
// soonest end after which the rest didn't fit.
type Search { until: Int, order: List<Size>, dead_ends: List<Int> }

// Extends `order` to all the slots, if the ones that aren't in `placed` fit from `free_from` on.
fn Search.complete(
  edit self,
  slots: [Slot],
  closed: ClosedTime,
  placed: Int,
  free_from: Int,
) -> Bool {
  if @order.size == slots.size { return true }
  if free_from >= @dead_ends[placed] { return false }
  for index, slot in slots {
    if (placed & (1 << index)) != 0 { continue }
    start = closed.first_clear_start(max(free_from, slot.job.earliest), slot.job.length)
    if start > last_start(slot, @until) { break }  // It would be later still in any other order.
    @order.push(index)
    if @complete(slots, closed, placed | (1 << index), start + slot.job.length) { return true }
    _ = @order.pop()
  }

  @dead_ends[placed] = free_from
  false
}
