// The looks at the submission folder, which find the changes and the outages that Linux doesn't
// report.
import tasks
import server/scenarios { read_file, remove_file, wait }
import /src/main { at_observatory }
import ./observatory {
  block_text, deny, in_a_busy_folder, now, plan_in_minutes, plan_stat, plan_text, remove_unreported,
  rename_unreported, reports, save, start_scheduler, with_a_planned, with_m31_planned,
  write_unreported,
}

test "an edit that isn't reported moves its block before the old start" with scenarios {
  at_observatory(() => {
    t = now() + 31s
    save([("m31.txt", block_text("M31", t))])
    scheduler = start_scheduler("--notice 0s")
    expect plan_in_minutes(t) == "m31.txt=M31@0"
    write_unreported("m31.txt", block_text("M31", t + 2h, t + 2h))
    wait(15s)
    expect plan_in_minutes(t) == "m31.txt=M31@120"
    wait(1m)
    expect plan_in_minutes(t) == "m31.txt=M31@120" and not scheduler.stdout().contains("started")
  })
}

type Name = a | b | sedna2003
type Star = vega | rigel | deneb
type Act = write(Name, Star) | empty(Name) | remove(Name) | rename(Name, Name)

fn Act.make_unreported(self, t: Moment) {
  match self {
    :write(name, star) => write_unreported(name.name, block_text(star.name, t))
    :empty(name) => write_unreported(name.name, "")
    :remove(name) => remove_unreported(name.name)
    :rename(from, to) => rename_unreported(from.name, to.name)
  }
}

test "whatever changes unreported, the plan agrees with the folder within 15 seconds" (
  rounds: [[Act; 2]; 4],
) with scenarios {
  set_time_limit(120s)
  at_observatory(() => {
    t = now() + 1h
    _ = start_scheduler(twilight: t + 4h)
    for acts in rounds {
      for act in acts { act.make_unreported(t) }
      wait(15s)
      rows = plan_in_minutes(t).words().list()
      for name in Name.all {
        contents = read_file("in/{name.name}") else {
          expect not rows.any(row => row.starts_with(name.name))
          continue
        }

        star = Star.all.first_where(star => contents == block_text(star.name, t))
        if star is some(valid) and name is not :sedna2003 {
          expect rows.any(row => row.starts_with("{name.name}={valid.name}@"))
          expect not rows.has("{name.name}?")
        } else {
          expect rows.has("{name.name}?")
        }
      }
    }
  })
}

// The file is missing for up to 240 ms. It's then back for long enough that a look can find it.
data UnreportedSave { is_of_a: Bool, hurry: u8, pause: u8 }

fn UnreportedSave.make(self, t: Moment) {
  (name, target) = if @is_of_a { ("a.txt", "A") } else { ("b.txt", "B") }
  remove_unreported(name)
  _ = tasks.sleep(Duration.from_ms(240 - @hurry % 240))
  write_unreported(name, block_text(target, t))
  _ = tasks.sleep(20ms + Duration.from_ms(@pause))
}

test "no run of unreported saves withdraws a block, whatever else is reported" (
  saves: [UnreportedSave; 8],
  is_busy: Bool,
) with scenarios {
  set_time_limit(120s)
  with_a_planned((t, scheduler) => {
    save([("b.txt", block_text("B", t))])
    wait(3s)  // The saves then take in a look at the folder.
    if is_busy {
      in_a_busy_folder(() => for one in saves { one.make(t) })
    } else {
      for one in saves { one.make(t) }
    }

    remove_file("in/log")
    wait(15s)
    expect reports(scheduler).is_empty() and plan_in_minutes(t) == "a.txt=A@0 b.txt=B@20"
  })
}

test "while nothing changes, nothing is printed, logged or saved" with scenarios {
  with_m31_planned((t, scheduler) => {
    save([("mistake", "target: M31\n"), ("sedna2003", block_text("M31", t))])
    expect plan_in_minutes(t) == "m31.txt=M31@0 mistake? sedna2003?"
    before = (scheduler.stdout(), scheduler.stderr(), plan_text(), plan_stat())
    wait(40s)
    expect (scheduler.stdout(), scheduler.stderr(), plan_text(), plan_stat()) == before
  })
}

const outage = "the submission folder can't be listed"

test "the night goes on through each outage of the submission folder, which is logged once"
    with scenarios {
  with_m31_planned((t, scheduler) => {
    for count in 1..=2 {
      before = (scheduler.stdout(), plan_text(), plan_stat())
      deny(["in"])
      wait(12s)
      deny([])
      expect scheduler.exit_code() is none and scheduler.stderr().count(outage) == count
      expect (scheduler.stdout(), plan_text(), plan_stat()) == before

      // Either a look or a replan finds that it's over.
      if each(true, false) { wait(6s) } else { save([("m31.txt", block_text("M31", t))]) }
    }

    save([("b.txt", block_text("B", t))])
    expect plan_in_minutes(t) == "m31.txt=M31@0 b.txt=B@20"
  })
}

test "what changed during an outage reaches the plan after it" with scenarios {
  with_m31_planned((t, _) => {
    deny(["in"])
    write_unreported("b.txt", block_text("B", t))
    wait(1m)
    deny([])
    wait(6s)
    expect plan_in_minutes(t) == "m31.txt=M31@0 b.txt=B@20"
  })
}

test "a replan that can't list the submission folder exits, and leaves the plan" with scenarios {
  with_m31_planned((_, scheduler) => {
    before = plan_text()
    deny(["in"])
    expect scheduler.wait_for_exit(59m) is none
    expect scheduler.wait_for_exit(2m) == 1 and plan_text() == before
  })
}
