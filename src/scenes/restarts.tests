// A block that has started stays so, through restarts and changes to the clock.
import server/scenarios { CommandResult, move_clock, remove_file, wait, write_file }
import /src/main { at_observatory }
import ./observatory {
  arguments, block_text, now, plan_text, run_and_read_log, save, start_scheduler,
  submit_ten_minutes, table_in_minutes,
}

test "a block that started while the scheduler was down stays, and twilight can't cut it short"
    with scenarios {
  at_observatory(() => {
    t = now()
    submit_ten_minutes("a", t + 10m, t + 50m)
    start_scheduler(twilight: t + 2h).signal(:kill)
    wait(11m)
    remove_file("in/a")
    submit_ten_minutes("b", t + 10m, t + 50m, priority: 9)
    expect run_and_read_log(arguments(twilight: t + 20m)) == CommandResult {
      exit_code: 2,
      stderr: "dropsched: a has started, and wouldn't end before that --twilight\n",
    }

    _ = start_scheduler(twilight: t + 2h)
    expect table_in_minutes(t) == "a@10 b@20"
  })
}

test "a restart whose twilight is a day late still keeps what has started" with scenarios {
  at_observatory(() => {
    t = now()
    submit_ten_minutes("a", t + 10m, t + 50m)
    start_scheduler(twilight: t + 2h).signal(:kill)
    wait(11m)
    _ = start_scheduler(twilight: t + 26h)
    expect table_in_minutes(t) == "a@10"
  })
}

test "a restart with another twilight moves what it has to, and says why" with scenarios {
  at_observatory(() => {
    t = now()
    save([
      ("a", block_text("star", t + 10m, t + 10m, length: 10m)),
      ("b", block_text("star", t + 10m, t + 50m, length: 10m)),
    ])
    start_scheduler(twilight: t + 2h).signal(:kill)
    remove_file("in/a")
    scheduler = start_scheduler(twilight: t + 1501s)
    expect table_in_minutes(t) == "b@15" and scheduler.stdout().contains("twilight was changed")
  })
}

test "whatever fails during a replan, a restart keeps the block that has started" with scenarios {
  at_observatory(() => {
    t = now()
    submit_ten_minutes("a", t + 10m, t + 50m)
    first = start_scheduler(twilight: t + 2h)
    wait(11m)
    remove_file("in/a")
    write_file("in/b", block_text("star", t + 10m, t + 50m, length: 10m, priority: 9))

    // A date that jumps may rightly put b later, or end the night.
    simulate(except: [:clock_jump], () => wait(2s))

    first.signal(:kill)
    _ = first.wait_for_exit(1m)
    write_file("in/b", block_text("star", t + 10m, t + 50m, length: 10m, priority: 9))
    _ = start_scheduler(twilight: t + 2h)
    expect table_in_minutes(t) == "a@10 b@20"
  })
}

test "a block stays started when the clock is set back" with scenarios {
  at_observatory(() => {
    t = now()
    submit_ten_minutes("a", t + 10m, t + 50m)
    _ = start_scheduler(twilight: t + 2h)
    wait(11m)
    move_clock(-10m)
    remove_file("in/a")
    wait(1s)
    expect table_in_minutes(t) == "a@10" and plan_text().contains("withdrawn")
  })
}
