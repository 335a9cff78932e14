// Saving the plan on a disk that's full or slow.
import server/scenarios { read_file, run_command, set_disk_fault, wait, write_file }
import /src/main { at_observatory }
import ./observatory {
  arguments, block_text, now, plan_text, start_scheduler, submit_ten_minutes, table_in_minutes,
}

test "it exits if the first plan can't be written" with scenarios {
  at_observatory(() => {
    write_file("out/.keep", "")
    set_disk_fault(:full)
    ended = run_command(arguments(twilight: now() + 2h))
    expect ended.exit_code == 1 and ended.stderr.contains("the plan wasn't saved")
    expect read_file("out/plan.txt") is none
  })
}

test "the old plan stands while the disk is full, and catches up afterward" with scenarios {
  at_observatory(() => {
    t = now()
    submit_ten_minutes("a", t + 10m, t + 50m)
    scheduler = start_scheduler(twilight: t + 2h)
    write_file("in/b", block_text("star", t + 15m, t + 20m, length: 10m, priority: 9))
    set_disk_fault(:full)
    wait(11m)
    expect table_in_minutes(t) == "a@10" and scheduler.stderr().contains("the plan wasn't saved")
    set_disk_fault(:ok)
    wait(10s)
    expect table_in_minutes(t) == "a@10 b@20"
  })
}

test "a block that starts while a slow disk is saving its replacement isn't moved" with scenarios {
  at_observatory(() => {
    t = now()
    submit_ten_minutes("a", t + 10m, t + 50m)
    _ = start_scheduler(twilight: t + 2h)
    wait(t + 595s - Clock.now())
    set_disk_fault(:slow(3s))
    submit_ten_minutes("b", t + 15m, t + 15m, priority: 9)
    wait(10s)
    set_disk_fault(:ok)
    wait(1m)
    expect table_in_minutes(t) == "a@10" and plan_text().contains("no room")
  })
}

test "a start that the operator has seen go by stands, whenever a slow disk gets a rival"
    with scenarios {
  at_observatory(() => {
    t = now()
    submit_ten_minutes("a", t + 10m, t + 50m)
    _ = start_scheduler(twilight: t + 2h)
    wait(t + 10m - 1s * each(0..40) - Clock.now())
    write_file("in/b", block_text("star", t + 15m, t + 15m, length: 10m, priority: 9))
    set_disk_fault(:slow(each(1s, 3s)))
    wait(t + 10m + 100ms - Clock.now())
    was_started = table_in_minutes(t) == "a@10"
    wait(5m)
    expect table_in_minutes(t) == if was_started { "a@10" } else { "b@15 a@25" }
  })
}
