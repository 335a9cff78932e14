// These tests run the real main on a simulated machine. They cover an ordinary night and the
// options, and scenes/ has a file for each other subject.
import sim
import tasks
import server/scenarios {
  CommandResult, main_host, read_file, remove_file, run_command, wait, write_file,
}
import ./scenes/observatory {
  arguments, before_the_night, block_text, now, plan_in_minutes, plan_text, rows, run_and_read_log,
  save, start_scheduler, submit_ten_minutes, table_in_minutes, with_a_planned, written,
}

// Plays the scene on a machine whose submission folder is in/. Nothing is running yet.
pub fn at_observatory(scene: fn()) {
  scenarios.run(main, autostart: false, files: [("in/.keep", "")], scene)
}

test "a night, from the first block to twilight" with scenarios {
  at_observatory(() => {
    t = now()
    submit_ten_minutes("a", t + 10m, t + 50m)
    scheduler = start_scheduler(twilight: t + 2h)
    expect table_in_minutes(t) == "a@10" and scheduler.stdout().contains("Scheduled:")

    submit_ten_minutes("b", t + 10m, t + 10m)
    expect table_in_minutes(t) == "b@10 a@20"
    expect scheduler.stdout().contains("to make room for b")
    expect scheduler.stderr()
      .lines()
      .any(
        line => line.contains(`"msg":"moved"`)
          and line.contains(`"file":"a"`)
          and line.contains(`"reason":"to make room for b"`)
      )

    main_host().run_function(() => io.rename("in/a", "in/c"))
    submit_ten_minutes("d.part", t + 20m, t + 20m, priority: 9)
    expect table_in_minutes(t) == "b@10 c@20"

    wait(10m)
    remove_file("in/b")
    submit_ten_minutes("urgent", t + 15m, t + 15m, priority: 9)
    expect table_in_minutes(t) == "b@10 c@20"
    expect plan_text().contains("running, withdrawn")
      and plan_text().contains("urgent  star    9         no room")

    expect scheduler.wait_for_exit(100m) is none
    expect scheduler.wait_for_exit(11m) == 0
    expect table_in_minutes(t) == "b@10 c@20" and not plan_text().contains("running")
  })
}

test "the plan is brought up to date when a block starts, and when it ends" with scenarios {
  at_observatory(() => {
    t = now()
    submit_ten_minutes("a", t + 10m, t + 10m)
    _ = start_scheduler(twilight: t + 2h)
    wait(t + 601s - Clock.now())
    expect plan_text().contains("running")
    wait(10m)
    expect plan_text().contains("over")
  })
}

test "astronomers who submit at the same time each get a slot" with scenarios {
  at_observatory(() => {
    t = now()
    _ = start_scheduler(twilight: t + 2h)

    // Some orders stall each disk call for seconds, so that no save ends within the wait.
    sim.set_max_delay(20ms)
    simulate(only: [], () => {
      _ = tasks.map_index(4, n => {
        _ = tasks.sleep(130ms * n)
        write_file("in/{n}.part", block_text("star", t + 10m, t + 40m, length: 10m))
        main_host().run_function(() => io.rename("in/{n}.part", "in/{n}"))
      })

      wait(10s)
    })

    expect table_in_minutes(t).words().map(word => word.cut('@').0).sorted() == ["0", "1", "2", "3"]
    expect table_in_minutes(t).words().map(word => word.cut('@').1 else "")
      == ["10", "20", "30", "40"]
  })
}

test "the night goes on when standard output is closed" with scenarios {
  with_a_planned((t, scheduler) => {
    scheduler.close_output()
    save([("b.txt", block_text("B", t))])
    remove_file("in/a.txt")
    wait(1s)
    expect plan_in_minutes(t) == "b.txt=B@20" and scheduler.stderr().contains("its file is gone")
    expect scheduler.wait_for_exit(6h) == 0
  })
}

test "a new block waits for the notice, which is a minute unless it's given" with scenarios {
  at_observatory(() => {
    t = now()
    write_file("in/a", block_text("star", t, t + 50m, length: 10m))
    (option, minutes) = each(("", 1), ("--notice 5m", 5), ("--notice 0s", 0))
    _ = start_scheduler(option, t + 2h)
    expect plan_in_minutes(t) == "a=star@{minutes}"
  })
}

test "the notice may be a day, and no longer" with scenarios {
  before_the_night(t => {
    save([("a.txt", block_text("X", t))])
    refused = run_command(arguments("--notice 24h1s"))
    expect refused.exit_code == 2 and refused.stderr.contains("from 0s to 24h")
    expect read_file("out/plan.txt") is none

    scheduler = start_scheduler("--notice 24h")
    expect scheduler.exit_code() is none
    expect rows("Unscheduled") == ["a.txt X 5 too late for its latest start"]
  })
}

test "each way that it refuses to start" with scenarios {
  at_observatory(() => {
    t = now()
    dawn = written(t + 2h)
    expect run_command("in out --twilight dawn").exit_code == 2
    expect run_command(arguments(twilight: t)).stderr.contains("has already passed")
    expect run_command("in out --twilight {dawn} --notice 1.5s").exit_code == 2
    expect run_command("in in --twilight {dawn}").stderr.contains("can't be the submission folder")
    expect run_and_read_log("nowhere out --twilight {dawn}")
      == CommandResult { exit_code: 1, stderr: "dropsched: \"nowhere\": no such file or folder\n" }

    write_file("out/plan.txt", "my notes\n")
    expect run_command(arguments(twilight: t + 2h)).stderr.contains("is damaged")
      and plan_text() == "my notes\n"
    remove_file("out/plan.txt")
    _ = start_scheduler(twilight: t + 2h)
    expect run_command(arguments(twilight: t + 2h)).stderr.contains("another scheduler")
  })
}
