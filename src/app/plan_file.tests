import system { FakeDisk }
import scheduling/identity { Submission }
import ./samples { closure, file, first_plan, next_plan }

with Fs, Disk, FileInfo, FileControl = FakeDisk.new()

const hour = 3600

fn save_a_plan() -> Plan {
  plan = first_plan([file("A\nB", 60, 60), file("C", 60, 60), file("D", 90, 200)])
  io.make_folders("out")
  stage("out", plan)
  publish_staged("out")
  plan
}

test "with no file, the plan is empty" {
  expect resume("out", 6 * hour, 0).0 == Plan.empty(6 * hour)
}

test "a plan reads back, and a staged one doesn't replace it" {
  plan = save_a_plan()
  stage("out", first_plan([]))
  expect resume("out", 6 * hour, 0).0 == plan
  expect io.read_text("out/plan.txt").starts_with(wording.plan_text(plan))
}

test "a published plan outlasts a power cut" {
  plan = save_a_plan()
  Disk.restart(each(0..9))
  expect resume("out", 6 * hour, 0).0 == plan
}

test "a corrected twilight keeps the plan, and the next night starts afresh" {
  plan = save_a_plan()
  expect resume("out", 30 * hour, 5 * hour).0 == plan
  expect resume("out", 7 * hour, 6 * hour).0 == plan
  expect resume("out", 18 * hour - 1, 6 * hour).0 == plan
  expect resume("out", 18 * hour, 6 * hour).0 == Plan.empty(18 * hour)
  expect resume("out", 30 * hour, 18 * hour).0 == Plan.empty(30 * hour)
}

test "the saved closures are returned on any night" {
  dome = Dome { closures: [closure(60, none)] }
  io.make_folders("out")
  stage("out", next_plan(first_plan([]), [], 0, dome))
  publish_staged("out")
  expect resume("out", 30 * hour, each(5, 18) * hour).1 == dome
}

test "a damaged file is refused, and so is a plan that breaks a rule" {
  _ = save_a_plan()
  text = io.read_text("out/plan.txt")
  overlapping =
    text.replace(`"start":5400`, `"start":3601`).replace(`"earliest":5400`, `"earliest":0`)
  repeated = text.replace(`"id":3`, `"id":1`)
  io.save(
    "out/plan.txt",
    each("", "notes\n", text.first_bytes(text.size - 5), overlapping, repeated),
  )
  expect resume("out", 6 * hour, 0) fails Damaged {}
}

test "a plan that was saved with no digests for its stray files is resumed" {
  block = `{"target":"A","length":1800,"earliest":3600,"latest":3600,"priority":1}`
  entry = `{"id":1,"name":"a.txt","digest":"empty","block":BLOCK,"start":3600}`
  rejected = `[{"name":"a.txt","problem":"no"},{"name":"notes.txt","problem":"no"}]`
  record = `{"twilight":21600,"as_of":0,"entries":[ENTRY],"rejected":REJECTED}`
    .replace("ENTRY", entry.replace("BLOCK", block))
    .replace("REJECTED", rejected)
  io.make_folders("out")
  io.save("out/plan.txt", "{record_heading}{record}\n")
  plan = resume("out", 6 * hour, 0).0
  notes = Submission { name: "notes.txt", digest: "empty", reading: :problem("no") }
  expect next_plan(plan, [notes], 0).entries.is_empty()

  kept = each(file("A", 60, 60), Submission { ..notes, name: "z.txt" })
  expect next_plan(plan, [notes, kept], 0).entries.map(one => (one.id, copy one.name))
    == [(1, kept.name)]
}

test "where a plan doesn't record what a block started with, its last valid contents will do" {
  (original, edited) = (file("A", 60, 60), file("A", 90, 90))
  ignored = next_plan(first_plan([original]), [edited], 61)
  text = file_text(next_plan(ignored, [], 62))
  field = `"started_digest":` + json.encode(original.digest) + ","
  expect text.contains(field)

  is_older = each(true, false)
  io.make_folders("out")
  io.save("out/plan.txt", if is_older { text.replace(field, "") } else { text })
  plan = resume("out", 6 * hour, 0).0
  (same, other) = if is_older { (edited, original) } else { (original, edited) }
  expect next_plan(plan, [same], 63).entries.map(entry => entry.is_withdrawn) == [false]
  expect next_plan(plan, [other], 63).entries.map(entry => entry.is_withdrawn) == [true, false]
}
