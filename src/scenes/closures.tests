// What closing the dome does to the blocks.
import sim
import tasks
import server/scenarios { main_host, read_file, remove_file, wait, write_file }
import /src/main { at_observatory }
import ./observatory {
  before_the_night, block_text, closure, closures_shown, in_a_busy_folder, note, now,
  plan_in_minutes, plan_text, rows, save, save_closed, start_scheduler, told, with_m31_planned,
}

test "a closure moves the block in its way, which stays there when it's lifted" with scenarios {
  before_the_night(t => {
    save([("a.txt", block_text("X", t)), ("b.txt", block_text("X", t + 180m, t + 180m))])
    scheduler = start_scheduler("--notice 0s")
    expect plan_in_minutes(t) == "a.txt=X@0 b.txt=X@180" and read_file("out/closed.txt") is none

    save_closed(closure(t + 10m, t + 60m))
    expect closures_shown() == closure(t + 10m, t + 60m) and told(scheduler, "closed") == 1
    expect plan_in_minutes(t) == "a.txt=X@60 b.txt=X@180" and note("a.txt") == "the dome is closed"

    remove_file("out/closed.txt")
    wait(1s)
    expect told(scheduler, "lifted") == 1 and not plan_text().contains("Dome closed")
    expect plan_in_minutes(t) == "a.txt=X@60 b.txt=X@180"
  })
}

test "closures are there from the first plan, and reordering them prints nothing" with scenarios {
  before_the_night(t => {
    lines: List<Text> = [
      closure(t + 60m, t + 70m),
      closure(t + 30m, t + 60m),
      closure(t + 20m, t + 40m),
    ]
    save_closed(lines.join(""))
    save([("a.txt", block_text("X", t, t)), ("b.txt", block_text("X", t + 70m, t + 70m))])
    save([("c.txt", block_text("X", t + 1m, t + 69m, priority: 99))])
    scheduler = start_scheduler("--notice 0s")
    expect closures_shown() == lines.reversed().join("") and told(scheduler, "closed") == 3
    expect plan_in_minutes(t) == "a.txt=X@0 b.txt=X@70 c.txt=X@none"
    expect note("c.txt") == "the dome is closed"

    before = (scheduler.stdout(), scheduler.stderr())
    save_closed(lines.reversed().join(""))
    expect (scheduler.stdout(), scheduler.stderr()) == before
  })
}

test "a block in a closure's way only pushes out a lower priority" with scenarios {
  before_the_night(t => {
    priority = each(4, 5)
    save([
      ("a.txt", block_text("X", t, t + 60m)),
      ("b.txt", block_text("X", t + 60m, t + 60m, priority: priority)),
    ])
    _ = start_scheduler("--notice 0s")
    save_closed(closure(t, t + 60m))
    if priority == 4 {
      expect plan_in_minutes(t) == "a.txt=X@60 b.txt=X@none"
        and note("b.txt") == "to make room for a.txt"
    } else {
      expect plan_in_minutes(t) == "a.txt=X@none b.txt=X@60"
    }

    expect note("a.txt") == "the dome is closed"
  })
}

test "a running block keeps its times, and says how much of it is lost" with scenarios {
  before_the_night(s => {
    save([("m31.txt", block_text("X", s, s)), ("m42.txt", block_text("X", s, s + 180m))])
    scheduler = start_scheduler("--notice 0s")
    wait(1h)
    expect plan_in_minutes(s) == "m31.txt=X@0 m42.txt=X@20" and note("m31.txt") == "running"

    for lines in [closure(s + 8m, none), closure(s + 8m, none) + closure(s + 10m, s + 15m)] {
      save_closed(lines)
      expect plan_in_minutes(s) == "m31.txt=X@0 m42.txt=X@none"
        and told(scheduler, "interrupted") == 1
      expect note("m31.txt") == "running, dome closed for 00:12:00 of it"
    }

    save_closed(closure(s + 8m, s + 12m) + closure(s + 10m, s + 15m))
    expect note("m31.txt") == "running, dome closed for 00:07:00 of it"
    expect plan_in_minutes(s) == "m31.txt=X@0 m42.txt=X@20" and note("m42.txt") == "room opened up"
    expect told(scheduler, "interrupted") == 2

    wait(21m)
    save_closed(closure(s - 5m, s + 1m))
    expect note("m31.txt") == "over, dome closed for 00:01:00 of it"
    save([("again.txt", block_text("X", s, s + 180m))])
    expect plan_in_minutes(s) == "m31.txt=X@0 m42.txt=X@20 again.txt=X@40"
  })
}

test "a closure that isn't reported moves a block that's due within the notice" with scenarios {
  at_observatory(() => {
    t = now() + 90s
    save_closed("# Open\n")
    save([("a.txt", block_text("X", t, t + 60m))])
    scheduler = start_scheduler(twilight: t + 8h)
    wait(58s)
    expect plan_in_minutes(t) == "a.txt=X@0"
    main_host().edit_disk(disk => {
      disk.files["out/closed.txt"] = closure(t - 5m, t + 10m).bytes
    })

    wait(15s)
    expect plan_in_minutes(t) == "a.txt=X@10"
    wait(1m)
    expect plan_in_minutes(t) == "a.txt=X@10" and told(scheduler, "started") == 0
  })
}

test "nine blocks that arrive one at a time fill three gaps exactly" with scenarios {
  before_the_night(t => {
    save_closed(closure(t + 30m, t + 60m) + closure(t + 100m, t + 120m) + closure(t + 170m, none))
    _ = start_scheduler("--notice 0s")
    for minutes in [5, 6, 8, 10, 14, 15, 17, 20, 25] {
      save([("{minutes}.txt", block_text("X", t, t + 170m, length: 1m * minutes))])
    }

    expect rows("Scheduled").size == 9 and rows("Unscheduled").is_empty()
  })
}

test "a busy folder holds up a closure no longer than it would a block" with scenarios {
  with_m31_planned((t, _) => {
    in_a_busy_folder(() => {
      _ = tasks.sleep(500ms * each(1..6))
      write_file("out/closed.txt", closure(t, t + 60m))
      _ = tasks.sleep(2500ms)
      expect plan_in_minutes(t) == "m31.txt=M31@60 log?"
    })
  })
}

test "astronomers who submit as the operator closes the dome each get a slot after it"
    with scenarios {
  before_the_night(t => {
    _ = start_scheduler("--notice 0s")

    // Some orders stall each disk call for seconds, so that no save ends within the wait.
    sim.set_max_delay(20ms)
    simulate(only: [], () => {
      _ = tasks.map_index(4, n => {
        _ = tasks.sleep(170ms * n)
        if n == 2 {
          write_file("out/closed.txt", closure(t, t + 60m))
        } else {
          write_file("in/{n}", block_text("X", t, t + 100m))
        }
      })

      wait(10s)
    })

    expect plan_in_minutes(t).words().map(word => word.cut('@').1 else "").sorted()
      == ["100", "60", "80"]
  })
}
