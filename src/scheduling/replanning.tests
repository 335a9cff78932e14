import model/blocks { Block, Length }
import model/closures { Closure }

const night = Night { twilight: 100, notice: 0 }

// A file that asks for ten seconds.
fn file(name: Str, earliest: Second, latest: Second, priority: Int = 1) -> Submission {
  block = Block { target: name, length: 10, earliest, latest, priority }
  Submission { name, digest: "{block}", reading: :block(block) }
}

fn first_plan(files: [Submission]) -> Plan { replan(Plan.empty(100), files, night, 0) }

// Lists the entries as "name@start", or with a reason in place of the start.
fn outline(plan: Plan) -> Text {
  plan.entries
    .map(entry => {
      if entry.start is some(start) {
        "{entry.name}@{start}"
      } else {
        "{entry.name}:{entry.reason}"
      }
    })
    .join(" ")
}

test "each block that can't fit is listed with its reason" {
  files = [
    file("a", 0, 19),
    file("b", 20, 20),
    file("c", 20, 29),
    file("d", 90, 95),
    file("e", 89, 95),
  ]
  expect outline(replan(Plan.empty(100), files, night, 20))
    == "a:window_closed b@20 c:no_room d:too_near_twilight e@89"
}

test "a withdrawal moves nothing, but lets in a block that was waiting" {
  (a, b, c) = (file("a", 0, 0), file("b", 0, 50), file("c", 0, 0))
  expect outline(replan(first_plan([a, b]), [b], night, 0)) == "b@10"
  plan = replan(first_plan([a, b, c]), [b, c], night, 0)
  expect outline(plan) == "b@10 c@0" and plan.entries[1].reason == :room_opened
}

test "a block gives way to a higher priority until it has started" {
  (a, urgent) = (file("a", 10, 10), file("urgent", 15, 15, 9))
  displaced = replan(first_plan([a]), [a, urgent], night, 10)
  expect displaced.entries[0].start is none
    and displaced.entries[0].reason == :gave_way_to("urgent")
  expect outline(replan(first_plan([a]), [a, urgent], night, 11)) == "a@10 urgent:no_room"
}

test "a withdrawn block that has started runs to its end, even if the clock is set back" {
  b = file("b", 0, 50, 9)
  plan = replan(first_plan([file("a", 10, 10)]), [b], night, 11)
  expect outline(plan) == "a@10 b@20" and plan.entries[0].is_withdrawn
  expect replan(plan, [b], night, 0).entries == plan.entries
}

test "an edit moves a block, unless it has started" {
  before = first_plan([file("a", 10, 10)])
  moved = replan(before, [file("a", 40, 40)], night, 10)
  expect outline(moved) == "a@40" and moved.entries[0].reason == :edited

  kept = replan(before, [file("a", 40, 40)], night, 11)
  expect outline(kept) == "a@10"
  expect kept.rejected
    == [Rejected { name: "a", problem: "it has already started, so the edit is ignored" }]

  // A rename of the edited file is still the same block.
  expect outline(replan(kept, [Submission { ..file("a", 40, 40), name: "z" }], night, 12)) == "z@10"
}

fn with_length(submission: Submission, length: Length) -> Submission {
  :block(was) = submission.reading else panic("it's a block")
  block = Block { ..was, length }
  Submission { ..submission, digest: "{block}", reading: :block(block) }
}

test "a block that has grown only pushes out a lower priority, even one that's edited too" {
  (priority, expected) = each((1, "a:no_room b@10"), (2, "a@0 b:gave_way_to(\"a\")"))
  (a, b) = (file("a", 0, 0, priority), file("b", 10, 10))
  edited = [with_length(a, 15), with_length(b, each(9, 11))]
  expect outline(replan(first_plan([a, b]), edited, night, 0)) == expected
}

test "a block that gave way, and is edited for another time, isn't still said to give way" {
  (urgent, late) = (file("urgent", 0, 0, 9), file("late", 50, 50))
  displaced = replan(first_plan([file("a", 0, 0), late]), [file("a", 0, 0), late, urgent], night, 0)
  expect outline(replan(displaced, [file("a", 50, 50), late, urgent], night, 0))
    == "a:no_room late@50 urgent@0"
}

test "a broken file is listed, and a block keeps its place while its file is broken" {
  broken = Submission { name: "a", digest: each(none, "half"), reading: :problem("oops") }
  expect first_plan([broken]).rejected
    == [Rejected { name: "a", problem: "oops", digest: broken.digest }]
  plan = replan(first_plan([file("a", 10, 10)]), [broken], night, 0)
  expect outline(plan) == "a@10"
  expect plan.rejected == [Rejected { name: "a", problem: "oops; its last good version stands" }]
}

test "a new block gets notice, and one that's already due stays" {
  (a, b) = (file("a", 5, 80), file("b", 0, 80))
  expect outline(replan(first_plan([a]), [a, b], Night { twilight: 100, notice: 30 }, 2))
    == "a@5 b@32"
}

test "an earlier twilight moves a block, but can't cut short one that has started" {
  (a, b) = (file("a", 0, 0), file("b", 0, 80))
  before = first_plan([a, b])
  plan = replan(before, [b], Night { twilight: 20, notice: 0 }, 0)
  expect outline(plan) == "b@9" and plan.entries[0].reason == :twilight_changed
  expect replan(before, [a, b], Night { twilight: 20, notice: 0 }, 11) fails TwilightTooEarly {
    name: "b",
  }
}

fn closed_for(spans: [(Second, Second?)], notice: Second = 0) -> Night {
  all = spans.map(((from, until)) => Closure { from, until, why: "rain" })
  Night { twilight: 100, notice, dome: Dome { closures: all } }
}

test "a block in a closure's way moves, and doesn't go back when that's lifted" {
  files = [file("a", 10, 70), file("b", 80, 80)]
  moved = replan(first_plan(files), files, closed_for([(15, 40)]), 0)
  expect outline(moved) == "a@40 b@80" and moved.entries[0].reason == :dome_closed(10)
  expect replan(moved, files, night, 0).entries == moved.entries
}

test "it pushes out a lower priority, but not an equal" {
  (priority, expected) = each((0, `a@40 b:gave_way_to("a")`), (1, "a:dome_closed(some(10)) b@40"))
  files = [file("a", 10, 40), file("b", 40, 40, priority)]
  expect outline(replan(first_plan(files), files, closed_for([(10, 40)]), 0)) == expected
}

test "it goes on blaming the dome while its old place is closed, unless it's edited" {
  (a, b) = (file("a", 10, 40), file("b", 35, 35))
  out = replan(first_plan([a, b]), [a, b], closed_for([(10, 35)]), 0)
  expect replan(out, [a, b], closed_for([(10, each(35, 30))]), 5).entries == out.entries
  expect outline(replan(out, [a, b], closed_for([(20, 35)]), 15)) == "a:no_room b@35"
  expect outline(replan(out, [file("a", 10, 41), b], closed_for([(10, 35)]), 0)) == "a:no_room b@35"
}

test "the dome is the reason if closures alone keep a block out, after the latest start and twilight" {
  files = [
    file("late", 0, 4),
    file("dawn", 90, 95),
    file("shut", 11, 49, 99),
    file("first", 50, 50, 9),
    file("crowded", 11, 55),
  ]
  plan = replan(Plan.empty(100), files, closed_for([(0, 10), (20, 40), (30, 50), (80, none)]), 5)
  expect outline(plan)
    == "late:window_closed dawn:too_near_twilight shut:dome_closed(none) first@50 crowded:no_room"
}

test "a block that's edited away from a place that's closed moved for its edit" {
  plan = replan(first_plan([file("a", 10, 10)]), [file("a", 50, 50)], closed_for([(10, 20)]), 0)
  expect outline(plan) == "a@50" and plan.entries[0].reason == :edited
}

test "a block that's due within the notice gives way to a closure, and then needs notice again" {
  files = [file("a", 5, 80)]
  out = replan(first_plan(files), files, closed_for([(0, none)], 30), 5)
  expect outline(out) == "a:dome_closed(some(5))"
  back = replan(out, files, closed_for([], 30), 6)
  expect outline(back) == "a@36" and back.entries[0].reason == :room_opened
}

test "a block that has started holds the telescope through a closure" {
  files = [file("a", 10, 10), file("b", 10, 80)]
  expect outline(replan(first_plan(files), files, closed_for([(0, 15)]), 11)) == "a@10 b@20"
}
