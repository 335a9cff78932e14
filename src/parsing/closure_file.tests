import model/times { Second }

const ten_pm = 1_799_359_200

const example = """
  2027-01-07 22:00, 2027-01-07 23:30, mirror cooling
  2027-01-08 02:10, further notice, rain, then ice

  """

test "the ticket's example" {
  expect parse(example) == [
    Closure { from: ten_pm, until: ten_pm + 90 * 60, why: "mirror cooling" },
    Closure { from: ten_pm + 250 * 60, until: none, why: "rain, then ice" },
  ]
}

test "spaces, blank lines, comments and an editor's marks are skipped" {
  text = "\u{feff}# Tonight\r\n\r\n  # a, b\n\t2027-01-07T15:00:00-07:00 ,further notice\t,  #2  fan \r\n"
  expect parse(text) == [Closure { from: ten_pm, until: none, why: "#2  fan" }]
  expect parse(each("# Open\n", "\n#\n\n")).is_empty()
}

test "a file that's empty, or has only blank lines, isn't one with no closures" {
  expect parse(
    each("", "\n", "  \n  \n", " ", "\t\r\n\r\n", "\u{feff}", "\u{feff}\r\n")
  ) fails :empty
}

test "each mistake is named with its line" {
  (line, mistake) = each(
    ("2027-01-07 22:00, further notice, rain", Mistake.unfinished),
    ("# A comment", :unfinished),
    ("rain\n", :too_few_parts),
    ("2027-01-07 22:00, further notice\n", :too_few_parts),
    ("22:00, further notice, rain\n", :invalid_from),
    ("further notice, further notice, rain\n", :invalid_from),
    ("2027-01-07 22:00, , rain\n", :invalid_until),
    ("2027-01-07 22:00, 23:00, rain\n", :invalid_until),
    ("2027-01-07 22:00, 2027-01-07 22:00, rain\n", :backward),
    ("2027-01-07 22:00, 2027-01-07 01:00, rain\n", :backward),
    ("2027-01-07 22:00, further notice, \t\n", :no_why),
  )
  expect parse("# Tonight\n\n{example}{line}") fails Problem.in_line(5, mistake)
}

test "a line that isn't text is a mistake" {
  expect parse(concat([example, [0xff], "\n"])) fails Problem.in_line(3, :not_text)
}

test "a file that's cut short is refused, unless that's at a line's end" {
  cut = example.first_bytes(each(0..example.size))
  if cut.ends_with("\n") {
    expect parse(cut) == parse(example)[..1]
  } else {
    expect parse(cut) fails _
  }
}

test "closures read back in order of from, however their lines are ordered" (
  drawn: List<(u8, u8?, Bool)>,
) {
  all = drawn.map(((start, length, is_wet)) => {
    from = Second(start % 4)
    until = length.map(seconds => Second(from + 1 + seconds % 3))
    Closure { from, until, why: if is_wet { "rain" } else { "wind" } }
  })

  lines = all.map(one => {
    until = one.until.map(times.date_and_clock) else "further notice"
    "{times.date_and_clock(one.from)}, {until}, {one.why}\n"
  })

  read = parse("#\n{lines.join("")}")
  expect read.size == all.size and read.map(one => one.from).is_sorted()
  for one in all {
    expect read.count(other => other == one) == all.count(other => other == one)
  }

  expect parse("#\n{lines.reversed().join("")}") == read
}
