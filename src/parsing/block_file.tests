const example = """
  # Andromeda, in R
  target: M31
  earliest: 2027-01-07 21:30
  latest: 2027-01-07 23:00:30
  priority: 15
  length: 1h30m

  """

const m31 = Block {
  target: "M31",
  length: 5400,
  earliest: 1_799_357_400,
  latest: 1_799_362_830,
  priority: 15,
}

test "a block is read" { expect parse(example) == m31 }

test "a file from Windows is read, and so are capitals and spaces" {
  expect parse("\u{feff}" + example.replace("\n", "\r\n")) == m31
  expect parse(example.replace("target: M31", "\n  Target :M31  ")) == m31
}

test "each mistake is named" {
  expect parse([0xff, '\n']) fails :not_text
  expect parse(example.trim()) fails :unfinished_line
  expect parse(example.replace("target:", each("target", "tagret:"))) fails :not_a_field(2)
  expect parse("{example}priority: 1\n") fails :repeated(:priority)
  expect parse(example.replace("target", "# target")) fails :missing(:target)
  expect parse(example.replace("M31", "")) fails :invalid(:target)
  expect parse(example.replace("1h30m", each("30", "0s", "-5m", "1.5s", "9000y"))) fails :invalid(
    :length
  )
  expect parse(example.replace("2027-01-07 21:30", "21:30")) fails :invalid(:earliest)
  expect parse(example.replace("23:00:30", "25:00")) fails :invalid(:latest)
  expect parse(example.replace("15", each("high", "99999999999999999999"))) fails :invalid(
    :priority
  )
  expect parse(example.replace("23:00:30", "21:29:59")) fails :backward_window
}

test "a block reads back, and no shorter part of its file is a block" (
  length: Length,
  one: times.Second,
  other: times.Second,
  priority: Int,
  last_line: u8,
) {
  (earliest, latest) = (min(one, other), max(one, other))
  var lines: List<Text> = [
    "target: η Carinae\n",
    "length: {length / 60}m{length % 60}s\n",
    "earliest: {times.date_and_clock(earliest)}\n",
    "latest: {times.date_and_clock(latest)}\n",
    "priority: {priority}\n",
  ]
  lines.swap(last_line % 5, 4)
  contents = lines.join("")
  expect parse(contents) == Block { target: "η Carinae", length, earliest, latest, priority }
  for size in 0..contents.size { expect parse(contents.bytes[..size]) fails _ }
}

test "a damaged file is read or refused, without a panic" (position: u8, byte: u8) {
  var contents = copy example.bytes
  contents[Int(position) % contents.size] = byte
  _ = parse(contents) catch problem {
    expect not problem.message().is_empty()
    return
  }
}
