// Reads a block's file, which has a line such as "length: 30m" for each of five fields.
pub module

import time
import model/blocks { Block, Length }
import model/times

pub table Field | expected: Str {
  target        | "a name"
  length        | "whole seconds above zero, with a unit, as in 90s, 30m or 1h30m"
  earliest      | "a date and a time, as in 2027-01-07 21:30"
  latest        | "a date and a time, as in 2027-01-07 21:30"
  priority      | "a whole number"
}

pub type Problem =
  | not_text
  | unfinished_line
  | not_a_field(line_number: Int)
  | repeated(Field)
  | missing(Field)
  | invalid(Field)
  | backward_window

pub fn Problem.message(self) -> Text {
  match self {
    :not_text => "it isn't UTF-8 text"
    :unfinished_line => "its last line has no line break, so it may be half-written"
    :not_a_field(line_number) =>
      "line {line_number} should begin with target:, length:, earliest:, latest: or priority:"
    :repeated(field) => "{field.name} is given twice"
    :missing(field) => "{field.name} is missing"
    :invalid(field) => "{field.name} should be {field.expected}"
    :backward_window => "latest is before earliest"
  }
}

// Every field is required, and the file has to end with a line break. Together those keep a file
// that's cut short from passing for another block, as "length: 1h" would for "length: 1h30m".
pub fn parse(contents: [u8]) -> Block fails Problem {
  claim if succeeds {
    contents.ends_with("\n") and result.earliest <= result.latest
  }

  text = contents.utf8() else fail Problem.not_text
  if not contents.ends_with("\n") { fail Problem.unfinished_line }
  fields = read_fields(text.trim_prefix("\u{feff}"))
  block = Block {
    target: value_of(fields, :target, parse_target),
    length: value_of(fields, :length, parse_length),
    earliest: value_of(fields, :earliest, times.parse),
    latest: value_of(fields, :latest, times.parse),
    priority: value_of(fields, :priority, value => value.to_int()),
  }

  if block.latest < block.earliest { fail Problem.backward_window }
  block
}

fn read_fields(text: Str) -> Map<Field, Text> {
  var fields = Map<Field, Text>()
  for index, line in text.lines() {
    if line.is_blank() or line.trim().starts_with("#") { continue }
    (key, some(value)) = line.cut(':') else fail Problem.not_a_field(index + 1)
    field = Field.from_name(key.trim().lower_ascii()) else fail Problem.not_a_field(index + 1)
    if fields.has(field) { fail Problem.repeated(field) }
    fields[field] = value.trim()
  }

  fields
}

fn value_of<T: Owned>(fields: Map<Field, Text>, field: Field, convert: fn(Str) -> T?) -> T {
  value = fields.get(field) else fail Problem.missing(field)
  convert(value) else fail Problem.invalid(field)
}

fn parse_target(value: Str) -> Text? {
  if value.is_empty() { none } else { copy value }
}

fn parse_length(value: Str) -> Length? {
  duration = try time.parse_duration(value)
  if duration.micros() % 1_000_000 != 0 { return none }
  Length.of(duration.seconds())
}
