// These tests run the real main on a simulated machine.
import sim
import tasks
import server/scenarios {
  CommandResult, main_host, read_file, remove_file, run_command, wait, write_file,
}
import ./scenes/observatory {
  Editor, arguments, before_the_night, block_text, closure, closures_shown, deny, in_a_busy_folder,
  note, now, plan_in_minutes, plan_stat, plan_text, remove_unreported, rename, rename_unreported,
  reports, rows, run_and_read_log, save, start_scheduler, submit_ten_minutes, table_in_minutes,
  told, with_a_planned, written,
}

// Plays the scene on a machine whose submission folder is in/. Nothing is running yet.
pub fn at_observatory(scene: fn()) {
  scenarios.run(main, autostart: false, files: [("in/.keep", "")], scene)
}

test "a night, from the first block to twilight" with scenarios {
  at_observatory(() => {
    t = now()
    submit_ten_minutes("a", t + 10m, t + 50m)
    scheduler = start_scheduler(twilight: t + 2h)
    expect table_in_minutes(t) == "a@10" and scheduler.stdout().contains("Scheduled:")

    submit_ten_minutes("b", t + 10m, t + 10m)
    expect table_in_minutes(t) == "b@10 a@20"
    expect scheduler.stdout().contains("to make room for b")
    expect scheduler.stderr()
      .lines()
      .any(
        line => line.contains(`"msg":"moved"`)
          and line.contains(`"file":"a"`)
          and line.contains(`"reason":"to make room for b"`)
      )

    main_host().run_function(() => io.rename("in/a", "in/c"))
    submit_ten_minutes("d.part", t + 20m, t + 20m, priority: 9)
    expect table_in_minutes(t) == "b@10 c@20"

    wait(10m)
    remove_file("in/b")
    submit_ten_minutes("urgent", t + 15m, t + 15m, priority: 9)
    expect table_in_minutes(t) == "b@10 c@20"
    expect plan_text().contains("running, withdrawn")
      and plan_text().contains("urgent  star    9         no room")

    expect scheduler.wait_for_exit(100m) is none
    expect scheduler.wait_for_exit(11m) == 0
    expect table_in_minutes(t) == "b@10 c@20" and not plan_text().contains("running")
  })
}

test "each way that it refuses to start" with scenarios {
  at_observatory(() => {
    t = now()
    dawn = written(t + 2h)
    expect run_command("in out --twilight dawn").exit_code == 2
    expect run_command(arguments(twilight: t)).stderr.contains("has already passed")
    expect run_command("in out --twilight {dawn} --notice 1.5s").exit_code == 2
    expect run_command("in in --twilight {dawn}").stderr.contains("can't be the submission folder")
    expect run_and_read_log("nowhere out --twilight {dawn}")
      == CommandResult { exit_code: 1, stderr: "dropsched: \"nowhere\": no such file or folder\n" }

    write_file("out/plan.txt", "my notes\n")
    expect run_command(arguments(twilight: t + 2h)).stderr.contains("is damaged")
      and plan_text() == "my notes\n"
    remove_file("out/plan.txt")
    _ = start_scheduler(twilight: t + 2h)
    expect run_command(arguments(twilight: t + 2h)).stderr.contains("another scheduler")
  })
}

test "the plan is brought up to date when a block starts, and when it ends" with scenarios {
  at_observatory(() => {
    t = now()
    submit_ten_minutes("a", t + 10m, t + 10m)
    _ = start_scheduler(twilight: t + 2h)
    wait(t + 601s - Clock.now())
    expect plan_text().contains("running")
    wait(10m)
    expect plan_text().contains("over")
  })
}

test "a new block waits for the notice, which is a minute unless it's given" with scenarios {
  at_observatory(() => {
    t = now()
    write_file("in/a", block_text("star", t, t + 50m, length: 10m))
    (option, minutes) = each(("", 1), ("--notice 5m", 5), ("--notice 0s", 0))
    _ = start_scheduler(option, t + 2h)
    expect plan_in_minutes(t) == "a=star@{minutes}"
  })
}

test "astronomers who submit at the same time each get a slot" with scenarios {
  at_observatory(() => {
    t = now()
    _ = start_scheduler(twilight: t + 2h)

    // Some orders stall each disk call for seconds, so that no save ends within the wait.
    sim.set_max_delay(20ms)
    simulate(only: [], () => {
      _ = tasks.map_index(4, n => {
        _ = tasks.sleep(130ms * n)
        write_file("in/{n}.part", block_text("star", t + 10m, t + 40m, length: 10m))
        main_host().run_function(() => io.rename("in/{n}.part", "in/{n}"))
      })

      wait(10s)
    })

    expect table_in_minutes(t).words().map(word => word.cut('@').0).sorted() == ["0", "1", "2", "3"]
    expect table_in_minutes(t).words().map(word => word.cut('@').1 else "")
      == ["10", "20", "30", "40"]
  })
}

test "the night goes on when standard output is closed" with scenarios {
  with_a_planned((t, scheduler) => {
    scheduler.close_output()
    save([("b.txt", block_text("B", t))])
    remove_file("in/a.txt")
    wait(1s)
    expect plan_in_minutes(t) == "b.txt=B@20" and scheduler.stderr().contains("its file is gone")
    expect scheduler.wait_for_exit(6h) == 0
  })
}

test "a scheduler whose plan folder is replaced doesn't share the new one" with scenarios {
  with_a_planned((t, first) => {
    main_host().run_function(() => io.rename("out", "earlier"))
    second = start_scheduler(twilight: t + 4h)
    save([("b.txt", block_text("B", t))])
    expect first.exit_code() == 1 and first.stderr().contains("another scheduler")
    expect second.exit_code() is none and plan_in_minutes(t) == "a.txt=A@0 b.txt=B@20"
  })
}

test "however the plan folder is replaced, the first to use the new one keeps it" with scenarios {
  with_a_planned((t, first) => {
    wait(61m)
    remove_file("in/a.txt")
    wait(1s)
    is_moved = each(true, false)
    main_host()
      .run_function(() => if is_moved { io.rename("out", "x") } else { io.remove_tree("out") })
    if each(false, true) { save([("b.txt", block_text("B", t))]) }  // It finds no folder.
    main_host().run_function(() => io.make_folders("out"))

    is_first_sooner = each(true, false)
    if is_first_sooner {
      save([("b.txt", block_text("B", t))])
      wait(10s)
    }

    second = start_scheduler(twilight: t + 4h)
    save([("b.txt", block_text("B", t))])
    wait(10s)
    (kept, refused) = if is_first_sooner { (first, second) } else { (second, first) }
    expect kept.exit_code() is none
    expect refused.exit_code() == 1 and refused.stderr().contains("another scheduler")
    expect plan_in_minutes(t) == if is_first_sooner { "a.txt=A@0 b.txt=B@20" } else { "b.txt=B@2" }
  })
}

fn numbered(prefix: Str, n: Int) -> Text { "{prefix}{n.zero_pad(3)}.txt" }

// The simulated disk takes 0.6 seconds to list these.
fn submit_300(t: Moment) {
  for n in 0..300 {
    write_file("in/{numbered("s", n)}", block_text("S{n}", t, t + 390m, length: 1m))
  }
}

// Takes a step every 0.2 seconds, and begins the scene a second in.
fn during_300(step: concurrent fn(Int), scene: concurrent fn()) {
  _ = tasks.all(
    () => for n in 0..300 {
      step(n)
      _ = tasks.sleep(200ms)
    },
    () => {
      _ = tasks.sleep(1s)
      scene()
    },
  )
}

test "a closure and a withdrawal reach the plan while 300 files are removed" with scenarios {
  set_time_limit(120s)
  before_the_night(t => {
    submit_300(t)
    write_file("in/pulled.txt", block_text("P", now() + 25s, now() + 25s, length: 3s))
    write_file("in/next.txt", block_text("X", now() + 30s, now() + 30s))
    scheduler = start_scheduler("--notice 0s")
    wait(2s)
    is_reported = each(true, false)
    during_300(
      n => {
        name = numbered("s", n)
        if is_reported { remove_file("in/{name}") } else { remove_unreported(name) }
      },
      () => {
        remove_file("in/pulled.txt")
        closed = closure(now(), none)
        write_file("out/closed.txt", closed)
        _ = tasks.sleep(15s)
        expect closures_shown() == closed and not plan_text().contains("pulled.txt")
        expect rows("Unscheduled").has("next.txt X 5 the dome is closed")
      },
    )

    wait(15s)
    expect plan_in_minutes(t) == "next.txt=X@none" and told(scheduler, "started") == 0
  })
}

test "a closure reaches the plan while 300 files are renamed, and none is withdrawn"
    with scenarios {
  set_time_limit(120s)
  before_the_night(t => {
    submit_300(t)
    scheduler = start_scheduler("--notice 0s")
    wait(2s)
    before = plan_in_minutes(t)
    is_reported = each(true, false)
    during_300(
      n => {
        (from, to) = (numbered("s", n), numbered("r", n))
        if is_reported { rename(from, to) } else { rename_unreported(from, to) }
      },
      () => {
        write_file("out/closed.txt", closure(t + 400m, t + 410m))
        _ = tasks.sleep(15s)
        expect closures_shown() == closure(t + 400m, t + 410m)
      },
    )

    wait(15s)
    expect plan_in_minutes(t) == before.replace("s", "r")
    expect told(scheduler, "renamed") == 300 and told(scheduler, "withdrawn") == 0
  })
}

// What may be done to blocks' files, over and over. None of it but `remove` withdraws a block.
type Shuffle =
  | remove
  | rename
  | rename_again
  | renumber
  | rename_subfolder
  | move_to_new_subfolder
  | rename_in_two_steps
  | swap
  | save(Editor)
  | save_with_a_backup

// Six blocks take their turns. `paths` says where each one's file is.
type Shuffler { t: Moment, is_alike: Bool, paths: List<Text>, vacant: Text = "free", turn: Int = 0 }

fn Shuffler.contents(self, block: Int) -> Text {
  block_text(if @is_alike { "S" } else { "S{block}" }, @t, length: 1m)
}

fn Shuffler.move(edit self, block: Int, take to: Text) {
  rename(@paths[block], to)
  @vacant = replace(edit @paths[block], to)
}

fn Shuffler.make(edit self, shuffle: Shuffle) {
  @turn += 1
  (block, next) = (@turn % 4, (@turn + 1) % 4)
  path = copy @paths[block]
  match shuffle {
    :remove => if read_file("in/z{@turn}") is not none { remove_file("in/z{@turn}") }
    :rename => @move(block, "n{@turn}")
    :rename_again => @move(4, "n{@turn}")
    :renumber => @move(block, @vacant)
    :rename_subfolder => {
      rename(@paths[5].cut('/').0, "d{@turn}")
      @paths[5] = "d{@turn}/a"
    }
    :move_to_new_subfolder => after_a_moment(() => {
      write_file("in/e{@turn}/.keep", "")
      @move(block, "e{@turn}/n{@turn}")
    })
    :rename_in_two_steps => {
      rename(path, "moving.tmp")
      after_a_moment(() => rename("moving.tmp", "n{@turn}"))
      @paths[block] = "n{@turn}"
    }
    :swap => {
      rename(path, "swap.tmp")
      rename(@paths[next], path)
      after_a_moment(() => rename("swap.tmp", @paths[next]))
      @paths.swap(block, next)
    }
    :save(editor) => {
      editor.begin(path, @contents(block))
      after_a_moment(() => editor.finish(path, @contents(block)))
    }
    :save_with_a_backup => {
      rename(path, "backup")
      write_file("in/{path}", "")
      after_a_moment(() => {
        write_file("in/{path}", @contents(block))
        remove_file("in/backup")
      })
    }
  }
}

// The files are then left alone for long enough that one whole listing finds them.
fn after_a_moment(finish: fn()) {
  _ = tasks.sleep(150ms)
  finish()
  _ = tasks.sleep(100ms)
}

fn shuffle_through_other_changes(shuffles: [Shuffle], pause: Duration, is_alike: Bool) {
  before_the_night(t => {
    var shuffler = Shuffler { t, is_alike, paths: ["a0", "a1", "a2", "a3", "a4", "d/a"] }
    for block, path in shuffler.paths { write_file("in/{path}", shuffler.contents(block)) }
    for name in ["edited", "pulled", "renamed", "z1", "z2", "z9", "z10", "z11", "z12"] {
      write_file("in/{name}", block_text(name, t + 1h, t + 2h, length: 1m))
    }

    scheduler = start_scheduler("--subfolders --notice 0s")
    until = Clock.monotonic() + 16s
    _ = tasks.all(
      () => while Clock.monotonic() < until {
        for shuffle in shuffles {
          shuffler.make(shuffle)
          _ = tasks.sleep(pause)
        }
      },
      () => {
        _ = tasks.sleep(1s)
        write_file("out/closed.txt", closure(t + 200m, t + 210m))
        write_file("in/edited", block_text("E", t + 1h, t + 2h, length: 1m))
        write_file("in/new", block_text("N", t + 30m, t + 30m))
        remove_file("in/pulled")
        rename("renamed", "kept")
        _ = tasks.sleep(until - Clock.monotonic())
        blocks = plan_in_minutes(t).words().list()
        expect closures_shown() == closure(t + 200m, t + 210m)
          and not plan_in_minutes(t).contains("pulled")
        expect ["edited=E@60", "kept=renamed@62", "new=N@30"].all(block => blocks.has(block))
      },
    )

    wait(6s)
    blocks = plan_in_minutes(t).words().filter(block => block.contains("=S"))
    expect blocks.map(block => block.cut('@').1?.to_int()) == [0, 1, 2, 3, 4, 5]
    paths = blocks.map(block => copy block.cut('=').0)
    expect if is_alike {
      paths.sorted() == shuffler.paths.sorted()
    } else {
      paths == shuffler.paths
    }

    allowed = ["renamed", "withdrawn z", "withdrawn pulled"]
    expect reports(scheduler).filter(line => not allowed.any(start => line.starts_with(start)))
      == []
  })
}

test "however files go on being shuffled, they keep their blocks, and other changes get through" (
  shuffles: [Shuffle; 3],
  pause: u8,
  is_alike: Bool,
) with scenarios {
  set_time_limit(120s)
  shuffle_through_other_changes(shuffles, Duration.from_ms(pause % 200) + 10ms, is_alike)
}

test "so they do in shuffles that are hard to follow" with scenarios {
  set_time_limit(120s)
  shuffles: [Shuffle; 3] = each(
    [:remove, :save(:removing_first), :rename],
    [:save(:in_place), :save(:moving_away_first), :rename_subfolder],
    [:rename_subfolder, :move_to_new_subfolder, :move_to_new_subfolder],
    [:save_with_a_backup, :rename, :renumber],
    [:remove, :swap, :save(:in_place)],
    [:renumber, :remove, :save_with_a_backup],
    [:rename_subfolder, :save_with_a_backup, :renumber],
    [:move_to_new_subfolder, :rename_in_two_steps, :save(:in_place)],
    [:save(:in_place), :save(:in_place), :rename_in_two_steps],
  )
  shuffle_through_other_changes(
    shuffles,
    each(10ms, 11ms, 12ms, 14ms, 78ms, 116ms),
    each(false, true),
  )
}

test "a file that's always being renamed doesn't keep a new one from its old name" with scenarios {
  with_a_planned((t, scheduler) => {
    rename("a.txt", "1")
    write_file("in/a.txt", block_text("B", t))
    for n in 1..75 {
      rename("{n}", "{n + 1}")
      _ = tasks.sleep(190ms)
    }

    expect plan_in_minutes(t).ends_with("=A@0 a.txt=B@20") and told(scheduler, "withdrawn") == 0
  })
}

test "a plan.txt that's removed is written again, so a restart knows what's running"
    with scenarios {
  before_the_night(t => {
    save([("a.txt", block_text("X", now(), t + 2h)), ("b.txt", block_text("B", t))])
    first = start_scheduler("--notice 0s")
    wait(5s)
    before = rows("Scheduled")
    expect before.size == 2 and note("a.txt") == "running"

    remove_file("out/plan.txt")
    wait(15s)
    expect rows("Scheduled") == before
    written_again = plan_stat()
    wait(15s)
    expect plan_stat() == written_again

    first.signal(:kill)
    _ = start_scheduler("--notice 0s")
    expect rows("Scheduled") == before
  })
}

type Loss = plan_removed | plan_removed_unreported | plan_renamed | folder_moved | folder_removed

// A folder that has gone is made again after the delay.
fn Loss.make(self, delay: Duration = 0s) {
  match self {
    :plan_removed => remove_file("out/plan.txt")
    :plan_removed_unreported =>
      main_host().edit_disk(disk => { _ = disk.files.swap_remove("out/plan.txt") })
    :plan_renamed => main_host().run_function(() => io.rename("out/plan.txt", "out/old.txt"))
    :folder_moved => main_host().run_function(() => io.rename("out", "./out-{now()}"))
    :folder_removed => main_host().run_function(() => io.remove_tree("out"))
  }

  wait(delay)
  main_host().run_function(() => io.make_folders("out"))
}

test "a new plan folder gets the plan, though there's no closed.txt" with scenarios {
  with_a_planned((t, _) => {
    for loss in [Loss.folder_moved, :folder_removed] {
      loss.make()
      wait(15s)
      expect table_in_minutes(t) == "a.txt@0"
    }
  })
}

type Submissions = quiet | busy | out_of_reach

test "however the plan is lost, it's back within 15 seconds, and keeps a second copy out" (
  losses: [(Loss, u8, Submissions); 3],
) with scenarios {
  set_time_limit(120s)
  before_the_night(t => {
    save([("a.txt", block_text("A", now(), t)), ("b.txt", block_text("B", t, t))])
    first = start_scheduler("--notice 0s")
    wait(5s)
    remove_file("in/a.txt")  // Only the plan knows of it now.
    wait(1s)
    before = rows("Scheduled")
    for (loss, seconds, submissions) in losses {
      deny(if submissions is :out_of_reach { ["in"] } else { [] })
      loss.make(1s * (seconds % 8))
      if submissions is :busy {
        in_a_busy_folder(() => { _ = tasks.sleep(15s) })
      } else {
        wait(15s)
      }

      expect rows("Scheduled") == before and first.exit_code() is none
      wait(1s)
    }

    deny([])
    expect before.size == 2
      and run_command(arguments(twilight: t + 2h)).stderr.contains("another scheduler")
  })
}
