// The last good version of closed.txt stands, whatever becomes of the file.
import io
import tasks
import server/scenarios {
  HostProcess, main_host, read_file, remove_file, run_command, set_disk_fault, wait, write_file,
}
import ./observatory {
  arguments, before_the_night, block_text, closure, closures_shown, deny, in_a_busy_folder, note,
  now, plan_in_minutes, plan_stat, plan_text, save, save_closed, start_scheduler, told,
  with_m31_planned,
}

// Starts a night on which a closure keeps out b.txt.
fn with_b_kept_out(scene: fn(Moment, HostProcess)) {
  before_the_night(t => {
    save_closed(closure(t, t + 60m))
    save([("b.txt", block_text("X", t + 30m, t + 30m))])
    scene(t, start_scheduler("--notice 0s"))
  })
}

fn change_closed(contents: Text?, is_reported: Bool) {
  path = "out/closed.txt"
  match (contents, is_reported) {
    (some(text), true) => write_file(path, text)
    (none, true) => if read_file(path) is not none { remove_file(path) }
    (some(text), false) => main_host().edit_disk(disk => { disk.files[path] = text.bytes })
    (none, false) => main_host().edit_disk(disk => { _ = disk.files.swap_remove(path) })
  }
}

fn trouble() -> Text? {
  plan_text()
    .lines()
    .filter_map(line => copy line.strip_prefix("Trouble with closed.txt: "))
    .first()
}

test "an empty or mistaken closed.txt leaves the dome closed, even after a restart" with scenarios {
  before_the_night(t => {
    save_closed(closure(t, t + 60m))
    save([("b.txt", block_text("X", t + 30m, t + 30m))])
    first = start_scheduler("--notice 0s")
    for index, (contents, start) in [
      ("", "it's empty"),
      (closure(t + 100m, t + 110m).trim_end(), "line 1: it has no line break"),
      ("# Fog\n{closure(t + 100m, t + 100m)}"[..], "line 2: until should be later"),
    ] {
      save_closed(contents)
      save([("b.txt", block_text("X", t + 30m, t + 30m))])
      expect trouble()?.starts_with(start) == true and told(first, "ignored") == index + 1
      expect closures_shown() == closure(t, t + 60m) and plan_in_minutes(t) == "b.txt=X@none"
    }

    first.signal(:kill)
    second = start_scheduler("--notice 0s")
    expect trouble() == "line 2: until should be later than from; its last good version stands"
    expect closures_shown() == closure(t, t + 60m) and plan_in_minutes(t) == "b.txt=X@none"
    expect told(second, "ignored") == 0 and told(second, "closed") == 0

    save_closed("# Fog\n")
    expect trouble() is none and plan_in_minutes(t) == "b.txt=X@30"
  })
}

test "closures that begin together are listed by until and why, and Further Notice is a mistake"
    with scenarios {
  before_the_night(t => {
    cloud = closure(t, none, "cloud")
    (wind, fog) = (closure(t, t + 30m, "wind"), closure(t, t + 30m, "fog"))
    save_closed(cloud + wind + fog)
    _ = start_scheduler("--notice 0s")
    expect closures_shown() == fog + wind + cloud and trouble() is none

    save_closed(cloud.replace("further notice", "Further Notice") + wind + fog)
    expect closures_shown() == fog + wind + cloud
    expect trouble()
      == "line 1: until should be a date and a time, or further notice; its last good version stands"
  })
}

test "a closed.txt of only blank lines leaves the dome closed" with scenarios {
  with_b_kept_out((t, _) => {
    for contents in ["\n", "  \n  \n"] {
      save_closed(contents)
      expect closures_shown() == closure(t, t + 60m) and plan_in_minutes(t) == "b.txt=X@none"
      expect trouble() == "it's empty; its last good version stands"
    }

    save_closed("# Open\n")
    expect trouble() is none and plan_in_minutes(t) == "b.txt=X@30"
  })
}

test "a closed.txt that can't be read leaves the dome closed" with scenarios {
  with_b_kept_out((t, _) => {
    deny(["out/closed.txt"])
    wait(15s)
    expect trouble() == "it can't be read: access is denied; its last good version stands"
    expect plan_in_minutes(t) == "b.txt=X@none"
    deny([])
    wait(15s)
    expect trouble() is none and plan_in_minutes(t) == "b.txt=X@none"
  })
}

// What may become of closed.txt.
type Version =
  | closed_for(from: u8, length: u8)
  | comment
  | removed
  | emptied
  | blank
  | cut_short
  | mistaken

test "whatever becomes of closed.txt, its last good version stands, and is never written to" (
  steps: [(Version, Bool, Bool); 5],
) with scenarios {
  set_time_limit(120s)
  with_b_kept_out((t, first) => {
    var good = closure(t, t + 60m), is_clear = false, scheduler = copy first
    for (version, is_reported, is_stopped) in steps {
      contents: Text? = match version {
        :closed_for(from, length) => {
          (start, end) = (Int(from % 60), Int(from % 60) + length + 1)
          (good, is_clear) = (closure(t + 1m * start, t + 1m * end), end <= 30 or start >= 50)
          good
        }
        :comment | :removed => {
          (good, is_clear) = ("", true)
          if version is :comment { "# Open\n" } else { none }
        }
        :emptied => ""
        :blank => " \n\n"
        :cut_short => closure(t + 100m, t + 110m).trim_end()
        :mistaken => closure(t + 100m, t + 110m) + closure(t + 100m, t + 90m)
      }

      if is_stopped { scheduler.signal(:kill) }
      change_closed(contents, is_reported)
      if is_stopped { scheduler = start_scheduler("--notice 0s") }
      wait(if is_reported { 1s } else { 15s })
      expect closures_shown() == good and read_file("out/closed.txt") == contents
      expect plan_in_minutes(t) == if is_clear { "b.txt=X@30" } else { "b.txt=X@none" }
      expect (trouble() is not none) == (version is :emptied | :blank | :cut_short | :mistaken)
    }
  })
}

test "an editor that moves closed.txt away to save it lifts nothing" with scenarios {
  with_b_kept_out((t, scheduler) => {
    is_reported = each(true, false)
    in_a_busy_folder(
      () => for _ in 0..30 {
        change_closed(none, is_reported)
        _ = tasks.sleep(230ms)
        change_closed(closure(t, t + 60m), is_reported)
        _ = tasks.sleep(if is_reported { 0ms } else { 20ms })
      }
    )

    wait(15s)
    expect told(scheduler, "lifted") == 0 and closures_shown() == closure(t, t + 60m)
  })
}

test "a good version that's read while the disk is full is the one that stands" with scenarios {
  with_m31_planned((t, _) => {
    write_file("out/closed.txt", closure(t, t + 60m))
    set_disk_fault(:full)
    wait(10s)
    change_closed("", false)
    wait(10s)
    set_disk_fault(:ok)
    wait(10s)
    expect plan_in_minutes(t) == "m31.txt=M31@60" and trouble() is not none
  })
}

test "a plan folder that's away for a while doesn't open the dome" with scenarios {
  with_b_kept_out((t, scheduler) => {
    save_closed("")
    main_host().run_function(() => io.rename("out", "away"))
    save([("c.txt", block_text("X", t + 90m, t + 90m))])
    wait(10s)
    main_host().run_function(() => io.rename("away", "out"))
    wait(10s)
    expect plan_in_minutes(t) == "b.txt=X@none c.txt=X@90" and told(scheduler, "lifted") == 0
  })
}

test "a new plan folder with no closed.txt opens the dome" with scenarios {
  before_the_night(t => {
    save_closed(closure(t, t + 60m))
    save([("a.txt", block_text("X", t + 30m, t + 30m))])
    scheduler = start_scheduler("--notice 0s")
    expect plan_in_minutes(t) == "a.txt=X@none"

    main_host().run_function(() => io.rename("out", "away"))
    wait(10s)
    expect told(scheduler, "lifted") == 0

    main_host().run_function(() => io.make_folders("out"))
    wait(15s)
    expect closures_shown() == "" and told(scheduler, "lifted") == 1
    expect plan_in_minutes(t) == "a.txt=X@30" and note("a.txt") == "room opened up"
  })
}

test "whatever fails as closed.txt is emptied, a restart finds the dome closed" with scenarios {
  with_b_kept_out((t, first) => {
    write_file("out/closed.txt", "")
    main_host().run_function(() => io.sync_tree("out"))

    // A date that jumps may rightly end the night.
    simulate(except: [:clock_jump], () => wait(2s))

    first.signal(:kill)
    _ = first.wait_for_exit(1m)
    _ = start_scheduler("--notice 0s")
    expect closures_shown() == closure(t, t + 60m) and trouble() is not none
  })
}

test "while closed.txt doesn't change, nothing is printed, logged or saved" with scenarios {
  with_b_kept_out((_, scheduler) => {
    if each(false, true) { save_closed("rain\n") }
    before = (scheduler.stdout(), scheduler.stderr(), plan_text(), plan_stat())
    write_file("out/notes.txt", "x")
    wait(40s)
    expect (scheduler.stdout(), scheduler.stderr(), plan_text(), plan_stat()) == before
  })
}

// Passes the scene a time from which an earlier night's plan has the dome closed.
fn after_a_closed_night(scene: fn(Moment)) {
  before_the_night(t => {
    save_closed(closure(t, none))
    expect run_command(arguments("--notice 0s", now() + 10s)).exit_code == 0
    save([("a.txt", block_text("X", t))])
    scene(t)
  })
}

test "a new night that begins with a bad closed.txt keeps the old plan's closures" with scenarios {
  after_a_closed_night(t => {
    (contents, problem) = each(
      (closure(t, none) + "oops\n", "line 2: "),
      ("", "it's empty"),
      ("\n", "it's empty"),
      ("# Open\n", "it can't be read"),
    )
    save_closed(contents)
    if problem == "it can't be read" { deny(["out/closed.txt"]) }

    // The second of these nights replaces a plan that had only kept its closures.
    for _ in 0..2 {
      scheduler = start_scheduler("--notice 0s", now() + 20h)
      expect closures_shown() == closure(t, none) and trouble()?.starts_with(problem) == true
      expect told(scheduler, "closed") == 1 and told(scheduler, "ignored") == 1
      expect plan_in_minutes(t) == "a.txt=X@none" and note("a.txt") == "the dome is closed"
      scheduler.signal(:kill)
      wait(24h)
      save([("a.txt", block_text("X", t, t + 72h))])
    }
  })
}

test "a new night that begins with a good closed.txt, or none, forgets the old closures"
    with scenarios {
  after_a_closed_night(t => {
    change_closed(each(none, "# Open\n"), true)
    scheduler = start_scheduler("--notice 0s", now() + 20h)
    expect closures_shown() == ""
      and plan_in_minutes(t) == "a.txt=X@0"
      and told(scheduler, "lifted") == 0
  })
}
