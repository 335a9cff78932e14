import scheduling/identity { Submission }
import ./samples { file, first_plan, next_plan }

test "a plan with every kind of line" {
  (m1, m2, m3) = (file("M1", 0, 0), file("M2", 30, 30), file("M3", 60, 200))
  typo = Submission { name: "typo.txt", digest: "?", reading: :problem("length is missing") }
  files = [m1, m3, file("SN", 60, 60, 9), file("M4", 340, 350), typo]
  expect plan_text(next_plan(first_plan([m1, m2, m3]), files, 40)) == """
    Plan as of 1970-01-01 00:40:00 UTC
    Twilight at 1970-01-01 06:00:00 UTC

    Scheduled:
    START     END       FILE    TARGET  PRIORITY  NOTE
    00:00:00  00:30:00  m1.txt  M1      1         over
    00:30:00  01:00:00  m2.txt  M2      1         running, withdrawn after it started
    01:00:00  01:30:00  sn.txt  SN      9
    01:30:00  02:00:00  m3.txt  M3      1         moved to make room for sn.txt

    Unscheduled:
    FILE    TARGET  PRIORITY  WHY
    m4.txt  M4      1         it wouldn't end before twilight

    Not taken:
    FILE      WHY
    typo.txt  length is missing

    """
}

test "an empty plan says so" {
  expect plan_text(first_plan([])).ends_with("\nScheduled: none\n\nUnscheduled: none\n")
}

test "a name can't add a line or an escape sequence" {
  text = plan_text(first_plan([file("a\nb\u{1b}[2J", 0, 0)]))
  expect text.lines().size == plan_text(first_plan([file("a", 0, 0)])).lines().size
  expect not text.contains("\u{1b}")
}
