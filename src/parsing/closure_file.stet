// Reads closed.txt, which has a line of from, until and why for each closure.
pub module

import model/closures { Closure }
import model/times

pub table Mistake | message: Str {
  not_text        | "it isn't UTF-8 text"
  unfinished      | "it has no line break, so it may be half-written"
  too_few_parts   | "it should have from, until and why, with commas between them"
  invalid_from    | "from should be a date and a time, as in 2027-01-07 21:30"
  invalid_until   | "until should be a date and a time, or further notice"
  backward        | "until should be later than from"
  no_why          | "why is blank"
}

pub type Problem = empty | in_line(number: Int, mistake: Mistake)

pub fn Problem.message(self) -> Text {
  match self {
    :empty => "it's empty"
    :in_line(number, mistake) => "line {number}: {mistake.message}"
  }
}

// Whether there's more than blank lines, after any byte-order mark that an editor has put first.
pub spec fn has_text(contents: [u8]) -> Bool {
  any byte in contents.strip_prefix("\u{feff}") else contents {
    byte is not ' ' | '\t' | '\r' | '\n'
  }
}

// Returns the closures in order of from. The order of the lines makes no difference.
pub fn parse(contents: [u8]) -> List<Closure> fails Problem {
  claim if succeeds { has_text(contents) and contents.ends_with("\n") }

  text = contents.strip_prefix("\u{feff}") else contents
  if text.trim().is_empty() { fail Problem.empty }
  lines = text.split('\n').list()
  if not contents.ends_with("\n") { fail Problem.in_line(lines.size, :unfinished) }

  var found = List<Closure>()
  for index, line in lines {
    if line.trim().is_empty() or line.trim().starts_with("#") { continue }
    found.push(parse_line(line) catch mistake { fail Problem.in_line(index + 1, mistake) })
  }

  found.sort_by(one => (one.from, one.until else Int.max_value(), one.why[..]))
  found
}

fn parse_line(line: [u8]) -> Closure fails Mistake {
  text = line.utf8() else fail Mistake.not_text
  (first, some(rest)) = text.cut(',') else fail Mistake.too_few_parts
  (second, some(why)) = rest.cut(',') else fail Mistake.too_few_parts
  from = times.parse(first.trim()) else fail Mistake.invalid_from
  until = times.parse(second.trim())
  if until is none and second.trim() != "further notice" { fail Mistake.invalid_until }
  if until is some(end) and end <= from { fail Mistake.backward }
  if why.is_blank() { fail Mistake.no_why }
  Closure { from, until, why: why.trim() }
}
