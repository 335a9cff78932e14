// When the operator has closed the dome.
pub module

import ./times { Second }

// The operator keeps this in the plan folder.
pub const file_name = "closed.txt"

// The dome is open again at `until`. With none, it's closed until further notice.
pub data Closure { from: Second, until: Second?, why: Text }

// The closures in the last good version of closed.txt, and what's wrong with the file now.
pub data Dome { closures: List<Closure> = [], problem: Text? = none }

// No block can run past this.
const end_of_time = times.last_second + 1

data Span { from: Int, until: Int }

// The seconds that any closure covers. The spans are in order, with open time between them.
pub type ClosedTime { spans: List<Span> }

pub ClosedTime is Equal

pub fn ClosedTime.new(closures: [Closure]) -> ClosedTime {
  var spans = List<Span>()
  for one in closures.map(closure => closure.span()).sorted_by(span => span.from) {
    if edit spans.last() is some(last) and one.from <= last.until {
      last.until = max(last.until, one.until)
    } else {
      spans.push(one)
    }
  }

  ClosedTime { spans }
}

fn Closure.span(self) -> Span { Span { from: @from, until: @until else end_of_time } }

// The first start, from `soonest` on, at which a block of this length has the dome open throughout.
pub fn ClosedTime.first_clear_start(self, soonest: Int, length: Int) -> Int {
  if @spans.is_empty() { return soonest }
  var start = soonest
  for span in @ending_after(soonest) {
    if start + length <= span.from { break }
    start = span.until
  }

  start
}

// The last such start, up to `latest`.
pub fn ClosedTime.last_clear_start(self, latest: Int, length: Int) -> Int {
  if @spans.is_empty() { return latest }
  var start = latest
  for _, span in reverse @spans[..@spans.partition_point(one => one.from < latest + length)] {
    if span.until <= start { break }
    start = span.from - length
  }

  start
}

pub fn ClosedTime.seconds_within(self, from: Int, until: Int) -> Int {
  var seconds = 0
  for span in @ending_after(from) {
    if span.from >= until { break }
    seconds += min(span.until, until) - max(span.from, from)
  }

  seconds
}

fn ClosedTime.ending_after(self, moment: Int) -> [Span] {
  @spans[@spans.partition_point(span => span.until <= moment)..]
}
