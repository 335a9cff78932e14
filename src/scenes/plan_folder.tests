// Losing plan.txt or its folder during the night.
import io
import tasks
import server/scenarios { main_host, remove_file, run_command, wait, write_file }
import ./observatory {
  arguments, before_the_night, block_text, deny, in_a_busy_folder, note, now, plan_in_minutes,
  plan_stat, plan_text, rows, save, start_scheduler, table_in_minutes, with_a_planned,
}

test "a plan.txt that's removed is written again, so a restart knows what's running"
    with scenarios {
  before_the_night(t => {
    save([("a.txt", block_text("X", now(), t + 2h)), ("b.txt", block_text("B", t))])
    first = start_scheduler("--notice 0s")
    wait(5s)
    before = rows("Scheduled")
    expect before.size == 2 and note("a.txt") == "running"

    remove_file("out/plan.txt")
    wait(15s)
    expect rows("Scheduled") == before
    written_again = plan_stat()
    wait(15s)
    expect plan_stat() == written_again

    first.signal(:kill)
    _ = start_scheduler("--notice 0s")
    expect rows("Scheduled") == before
  })
}

test "an edit to plan.txt's table is left alone, and isn't in the plan that's written again"
    with scenarios {
  before_the_night(t => {
    save([("a.txt", block_text("A", t))])
    scheduler = start_scheduler("--notice 0s")
    (original, printed) = (plan_text(), scheduler.stdout())
    edited = original.replace(" a.txt ", " z.txt ")
    write_file("out/plan.txt", edited)
    wait(15s)
    expect plan_text() == edited and table_in_minutes(t) == "z.txt@0"

    remove_file("out/plan.txt")
    wait(15s)
    expect plan_text() == original and scheduler.stdout() == printed
    expect scheduler.stderr().count("plan.txt was missing, and has been written again") == 1
  })
}

type Loss = plan_removed | plan_removed_unreported | plan_renamed | folder_moved | folder_removed

// A folder that has gone is made again after the delay.
fn Loss.make(self, delay: Duration = 0s) {
  match self {
    :plan_removed => remove_file("out/plan.txt")
    :plan_removed_unreported =>
      main_host().edit_disk(disk => { _ = disk.files.swap_remove("out/plan.txt") })
    :plan_renamed => main_host().run_function(() => io.rename("out/plan.txt", "out/old.txt"))
    :folder_moved => main_host().run_function(() => io.rename("out", "./out-{now()}"))
    :folder_removed => main_host().run_function(() => io.remove_tree("out"))
  }

  wait(delay)
  main_host().run_function(() => io.make_folders("out"))
}

test "a new plan folder gets the plan, though there's no closed.txt" with scenarios {
  with_a_planned((t, _) => {
    for loss in [Loss.folder_moved, :folder_removed] {
      loss.make()
      wait(15s)
      expect table_in_minutes(t) == "a.txt@0"
    }
  })
}

type Submissions = quiet | busy | in_outage

test "however the plan is lost, it's back within 15 seconds, and keeps a second copy out" (
  losses: [(Loss, u8, Submissions); 3],
) with scenarios {
  set_time_limit(120s)
  before_the_night(t => {
    save([("a.txt", block_text("A", now(), t)), ("b.txt", block_text("B", t, t))])
    first = start_scheduler("--notice 0s")
    wait(5s)
    remove_file("in/a.txt")  // Only the plan knows of it now.
    wait(1s)
    before = rows("Scheduled")
    for (loss, seconds, submissions) in losses {
      deny(if submissions is :in_outage { ["in"] } else { [] })
      loss.make(1s * (seconds % 8))
      if submissions is :busy {
        in_a_busy_folder(() => { _ = tasks.sleep(15s) })
      } else {
        wait(15s)
      }

      expect rows("Scheduled") == before and first.exit_code() is none
      wait(1s)
    }

    deny([])
    expect before.size == 2
      and run_command(arguments(twilight: t + 2h)).stderr.contains("another scheduler")
  })
}

test "a scheduler whose plan folder is replaced doesn't share the new one" with scenarios {
  with_a_planned((t, first) => {
    main_host().run_function(() => io.rename("out", "earlier"))
    second = start_scheduler(twilight: t + 4h)
    save([("b.txt", block_text("B", t))])
    expect first.exit_code() == 1 and first.stderr().contains("another scheduler")
    expect second.exit_code() is none and plan_in_minutes(t) == "a.txt=A@0 b.txt=B@20"
  })
}

test "however the plan folder is replaced, the first to use the new one keeps it" with scenarios {
  with_a_planned((t, first) => {
    wait(61m)
    remove_file("in/a.txt")
    wait(1s)
    is_moved = each(true, false)
    main_host()
      .run_function(() => if is_moved { io.rename("out", "x") } else { io.remove_tree("out") })
    if each(false, true) { save([("b.txt", block_text("B", t))]) }  // It finds no folder.
    main_host().run_function(() => io.make_folders("out"))

    is_first_sooner = each(true, false)
    if is_first_sooner {
      save([("b.txt", block_text("B", t))])
      wait(10s)
    }

    second = start_scheduler(twilight: t + 4h)
    save([("b.txt", block_text("B", t))])
    wait(10s)
    (kept, refused) = if is_first_sooner { (first, second) } else { (second, first) }
    expect kept.exit_code() is none
    expect refused.exit_code() == 1 and refused.stderr().contains("another scheduler")
    expect plan_in_minutes(t) == if is_first_sooner { "a.txt=A@0 b.txt=B@20" } else { "b.txt=B@2" }
  })
}
