import model/blocks { Block, Length }

const night = Night { twilight: 100, notice: 0 }

// A file that asks for ten seconds.
fn file(name: Str, earliest: Second, latest: Second, priority: Int = 1) -> Submission {
  block = Block { target: name, length: 10, earliest, latest, priority }
  Submission { name, digest: "{block}", reading: :block(block) }
}

fn first_plan(files: [Submission]) -> Plan { replan(Plan.empty(100), files, night, 0) }

// Lists the entries as "name@start", or with a reason in place of the start.
fn outline(plan: Plan) -> Text {
  plan.entries
    .map(entry => {
      if entry.start is some(start) {
        "{entry.name}@{start}"
      } else {
        "{entry.name}:{entry.reason}"
      }
    })
    .join(" ")
}

test "each block that can't fit is listed with its reason" {
  files = [
    file("a", 0, 19),
    file("b", 20, 20),
    file("c", 20, 29),
    file("d", 90, 95),
    file("e", 89, 95),
  ]
  expect outline(replan(Plan.empty(100), files, night, 20))
    == "a:window_closed b@20 c:no_room d:too_near_twilight e@89"
}

test "a withdrawal moves nothing, but lets in a block that was waiting" {
  (a, b, c) = (file("a", 0, 0), file("b", 0, 50), file("c", 0, 0))
  expect outline(replan(first_plan([a, b]), [b], night, 0)) == "b@10"
  plan = replan(first_plan([a, b, c]), [b, c], night, 0)
  expect outline(plan) == "b@10 c@0" and plan.entries[1].reason == :room_opened
}

test "a block gives way to a higher priority until it has started" {
  (a, urgent) = (file("a", 10, 10), file("urgent", 15, 15, 9))
  displaced = replan(first_plan([a]), [a, urgent], night, 10)
  expect displaced.entries[0].start is none
    and displaced.entries[0].reason == :gave_way_to("urgent")
  expect outline(replan(first_plan([a]), [a, urgent], night, 11)) == "a@10 urgent:no_room"
}

test "a withdrawn block that has started runs to its end, even if the clock is set back" {
  b = file("b", 0, 50, 9)
  plan = replan(first_plan([file("a", 10, 10)]), [b], night, 11)
  expect outline(plan) == "a@10 b@20" and plan.entries[0].is_withdrawn
  expect replan(plan, [b], night, 0).entries == plan.entries
}

test "an edit moves a block, unless it has started" {
  before = first_plan([file("a", 10, 10)])
  moved = replan(before, [file("a", 40, 40)], night, 10)
  expect outline(moved) == "a@40" and moved.entries[0].reason == :edited

  kept = replan(before, [file("a", 40, 40)], night, 11)
  expect outline(kept) == "a@10"
  expect kept.rejected
    == [Rejected { name: "a", problem: "it has already started, so the edit is ignored" }]

  // A rename of the edited file is still the same block.
  expect outline(replan(kept, [Submission { ..file("a", 40, 40), name: "z" }], night, 12)) == "z@10"
}

fn with_length(submission: Submission, length: Length) -> Submission {
  :block(was) = submission.reading else panic("it's a block")
  block = Block { ..was, length }
  Submission { ..submission, digest: "{block}", reading: :block(block) }
}

test "a block that has grown only pushes out a lower priority, even one that's edited too" {
  (priority, expected) = each((1, "a:no_room b@10"), (2, "a@0 b:gave_way_to(\"a\")"))
  (a, b) = (file("a", 0, 0, priority), file("b", 10, 10))
  edited = [with_length(a, 15), with_length(b, each(9, 11))]
  expect outline(replan(first_plan([a, b]), edited, night, 0)) == expected
}

test "a block that gave way, and is edited for another time, isn't still said to give way" {
  (urgent, late) = (file("urgent", 0, 0, 9), file("late", 50, 50))
  displaced = replan(first_plan([file("a", 0, 0), late]), [file("a", 0, 0), late, urgent], night, 0)
  expect outline(replan(displaced, [file("a", 50, 50), late, urgent], night, 0))
    == "a:no_room late@50 urgent@0"
}

test "a broken file is listed, and a block keeps its place while its file is broken" {
  broken = Submission { name: "a", digest: each(none, "half"), reading: :problem("oops") }
  expect first_plan([broken]).rejected
    == [Rejected { name: "a", problem: "oops", digest: broken.digest }]
  plan = replan(first_plan([file("a", 10, 10)]), [broken], night, 0)
  expect outline(plan) == "a@10"
  expect plan.rejected == [Rejected { name: "a", problem: "oops; its last good version stands" }]
}

test "a new block gets notice, and one that's already due stays" {
  (a, b) = (file("a", 5, 80), file("b", 0, 80))
  expect outline(replan(first_plan([a]), [a, b], Night { twilight: 100, notice: 30 }, 2))
    == "a@5 b@32"
}

test "an earlier twilight moves a block, but can't cut short one that has started" {
  (a, b) = (file("a", 0, 0), file("b", 0, 80))
  before = first_plan([a, b])
  plan = replan(before, [b], Night { twilight: 20, notice: 0 }, 0)
  expect outline(plan) == "b@9" and plan.entries[0].reason == :twilight_changed
  expect replan(before, [a, b], Night { twilight: 20, notice: 0 }, 11) fails TwilightTooEarly {
    name: "b",
  }
}
