import system { FakeLog }
import model/closures { Dome }
import scheduling/identity { Submission }
import ./samples { closure, file, first_plan, next_plan }

test "a replan that changes nothing has nothing to say" {
  files = [
    file("A", 60, 60),
    file("B", 60, 60),
    Submission { name: "c", digest: "?", reading: :problem("no") },
  ]
  plan = first_plan(files)
  expect between(plan, next_plan(plan, files, 10)).is_empty()
}

test "a file that's written slowly is reported once for each problem" {
  begun = Submission { name: "c", digest: "1", reading: :problem("no") }
  plan = first_plan([begun])
  expect between(plan, next_plan(plan, [Submission { ..begun, digest: "2" }], 0)).is_empty()
  further = Submission { name: "c", digest: "2", reading: :problem("not yet") }
  expect between(plan, next_plan(plan, [further], 0))
    == [Change { action: :ignored, name: "c", reason: "not yet" }]
}

test "each change to the night has its line and its reason" {
  (a, b, c) = (file("A", 0, 0), file("B", 60, 200), file("C", 120, 120))
  before = first_plan([a, b, c, file("D", 200, 200), file("E", 200, 200), file("F", 300, 300)])
  files = [
    Submission { ..b, name: "bee.txt" },
    c,
    file("E", 200, 200),
    file("F", 300, 300, 2),
    file("X", 60, 60),
    file("Y", 120, 120, 9),
    Submission { name: "z.txt", digest: "?", reading: :problem("length is missing") },
  ]

  expect text(between(before, next_plan(before, files, 10))) == """
    withdrawn    d.txt    was at 03:20:00       its file is gone
    withdrawn    a.txt                          it has started, so it keeps its time
    started      a.txt    at 00:00:00           its time has come
    renamed      bee.txt                        it was b.txt
    moved        bee.txt  01:00:00 -> 01:30:00  to make room for x.txt
    unscheduled  c.txt    was at 02:00:00       to make room for y.txt
    scheduled    e.txt    at 03:20:00           room opened up
    edited       f.txt                          it keeps its start
    scheduled    x.txt    at 01:00:00           newly submitted
    scheduled    y.txt    at 02:00:00           newly submitted
    ignored      z.txt                          length is missing

    """
}

test "an edit that still doesn't fit is reported" {
  a = file("A", 60, 60, 9)
  before = first_plan([a, file("B", 60, 60)])
  expect text(between(before, next_plan(before, [a, file("B", 60, 70)], 0)))
      .words()
      .list()
      .join(" ")
    == "edited b.txt still unscheduled: no room in its window"
}

test "a started block that's put back isn't observed again" {
  a = file("A", 0, 200)
  without = next_plan(first_plan([a]), [], 10)
  expect between(without, next_plan(without, [a], 40))
    == [Change { action: :restored, name: "a.txt", reason: "it has started, so it isn't repeated" }]
}

test "the log has each block that moved, and the reason" with Log = FakeLog.new() {
  a = file("A", 60, 200)
  before = first_plan([a])
  after = next_plan(before, [a, file("B", 60, 60)], 0)
  log(after, between(before, after))
  expect Log.lines[0]
    == `info: replanned as_of="1970-01-01 00:00:00" scheduled=2 unscheduled=0 moved=1`
  expect Log.lines[1]
    == `info: moved as_of="1970-01-01 00:00:00" file="a.txt" from="1970-01-01 01:00:00" `
      + `to="1970-01-01 01:30:00" reason="to make room for b.txt"`
  expect Log.lines.size == 3
}

test "each closure that comes or goes has its line, and an edited one has two" {
  files = [file("A", 0, 0), file("B", 60, 200)]
  earlier = Dome { closures: [closure(200, 210), closure(300, none, "ice")] }
  before = next_plan(first_plan(files), files, 0, earlier)
  now = Dome { closures: [closure(20, 70), closure(200, 210), closure(300, none, "snow")] }
  expect text(between(before, next_plan(before, files, 10, now))) == """
    lifted       closed.txt  1970-01-01 05:00:00 until further notice       ice
    closed       closed.txt  1970-01-01 00:20:00 until 1970-01-01 01:10:00  rain
    closed       closed.txt  1970-01-01 05:00:00 until further notice       snow
    started      a.txt       at 00:00:00                                    its time has come
    moved        b.txt       01:00:00 -> 01:10:00                           the dome is closed
    interrupted  a.txt                                                      dome closed for 00:10:00 of it

    """
}

// What's said as the dome changes from each state to the next, after a block from 0 to 30 is over.
fn said(states: [Dome]) -> List<Text> {
  files = [file("A", 0, 0)]
  var plan = next_plan(first_plan(files), files, 40)
  states.map(dome => {
    before = replace(edit plan, next_plan(plan, files, 40, dome))
    between(before, plan).map(change => change.action.name).join(" ")
  })
}

test "an interruption is reported for each new figure above zero" {
  states: List<List<Closure>> = [
    [closure(8, none)],
    [closure(8, none), closure(10, 15)],
    [closure(10, 15)],
    [],
    [closure(10, 15)],
    [closure(10, 15), closure(10, 15)],
  ]
  expect said(states.map(all => Dome { closures: all })) == [
    "closed interrupted",
    "closed",
    "lifted interrupted",
    "lifted",
    "closed interrupted",
    "closed",
  ]
}

test "trouble with closed.txt is reported once" {
  problems: List<Text?> = ["empty", "empty", "cut short", none, "cut short"]
  expect said(problems.map(problem => Dome { problem }))
    == ["ignored", "", "ignored", "", "ignored"]
}

test "the log has a closure's times" with Log = FakeLog.new() {
  after = next_plan(first_plan([]), [], 0, Dome { closures: [closure(60, none)] })
  log(after, between(first_plan([]), after))
  expect Log.lines[1]
    == `info: closed as_of="1970-01-01 00:00:00" file="closed.txt" from="1970-01-01 01:00:00" `
      + `until="further notice" reason="rain"`
}

test "a closure's why is cut short at 300 bytes, but not a file's path" {
  (why, name) = ("x".repeat(400), "{"d".repeat(255)}/{"f".repeat(255)}")
  before = first_plan([Submission { ..file("A", 0, 0), name }])
  after = next_plan(before, [file("A", 0, 0)], 0, Dome { closures: [closure(200, 210, why)] })
  printed = text(between(before, after))
  expect printed.contains("it was {name}\n")
  expect each(printed, wording.plan_text(after)).contains(" {why.first_bytes(300)}…\n")
}
