// Files and subfolders whose names rule them out.
import io
import server/scenarios { main_host, remove_file, wait, write_file }
import /src/main { at_observatory }
import ./observatory {
  before_the_night, block_text, looks_temporary, now, plan_in_minutes, plan_text, rename, reports,
  rows, save, start_scheduler, table_in_minutes, time_of_day, told, with_m31_planned,
}

test "a file whose name may be a block's isn't passed over without a word" with scenarios {
  at_observatory(() => {
    t = now() + 1h
    listed = ["4913", "sedna2003", "tmpk3x9a_b2"]
    for name in listed { write_file("in/{name}", block_text("M31", t)) }
    for name in ["m31.ORIG", "m31.txt.rej", ".m31.txt.swp", "sedna200~", "sedna2004/m31.txt"] {
      write_file("in/{name}", block_text("M31", t))
    }

    save([
      ("tmpk3x9a_b2.txt", block_text("M31", t)),
      ("tmpk3x9a_b", block_text("M31", t)),
      ("original", block_text("M31", t)),
    ])
    for is_restart in [false, true] {
      scheduler = start_scheduler("--notice 0s")
      expect plan_in_minutes(t)
        == "original=M31@0 tmpk3x9a_b=M31@20 tmpk3x9a_b2.txt=M31@40 4913? sedna2003? tmpk3x9a_b2?"
      expect rows("Not taken") == listed.map(name => "{name} {looks_temporary}")
      expect scheduler.stderr().count(looks_temporary) == if is_restart { 0 } else { 3 }
      scheduler.signal(:kill)
    }
  })
}

test "the row for a temporary name comes and goes with its file" with scenarios {
  at_observatory(() => {
    t = now() + 1h
    scheduler = start_scheduler("--notice 0s")
    save([("sedna2003", block_text("M31", t))])
    expect plan_in_minutes(t) == "sedna2003?"
    expect scheduler.stdout().contains("ignored  sedna2003    {looks_temporary}")

    rename("sedna2003", "sedna2003.txt")
    wait(1s)
    expect plan_in_minutes(t) == "sedna2003.txt=M31@0"
      and scheduler.stdout().contains("newly submitted")

    rename("sedna2003.txt", "sedna2003")
    wait(1s)
    expect plan_in_minutes(t) == "sedna2003?"
    expect reports(scheduler)
      == ["withdrawn sedna2003.txt was at {time_of_day(t)} its file is gone"]

    remove_file("in/sedna2003")
    wait(1s)
    expect plan_in_minutes(t) == "" and rows("Not taken").is_empty()
  })
}

test "the backup that patch leaves doesn't take the block" with scenarios {
  with_m31_planned((t, scheduler) => {
    rename("m31.txt", "m31.txt.orig")
    save([("m31.txt", block_text("M31", t, priority: 6))])
    expect plan_in_minutes(t) == "m31.txt=M31@0" and reports(scheduler).is_empty()
    expect plan_text().contains("m31.txt  M31     6")
  })
}

test "a running block that a script saves through a temporary file isn't observed again"
    with scenarios {
  with_m31_planned((t, scheduler) => {
    wait(1h)
    save([("tmpwm7mg4z1", block_text("M31", t, priority: 6))])
    wait(1s)
    expect plan_in_minutes(t) == "m31.txt=M31@0 tmpwm7mg4z1?"
    rename("tmpwm7mg4z1", "m31.txt")
    wait(1s)
    expect plan_in_minutes(t) == "m31.txt=M31@0 m31.txt?" and reports(scheduler).is_empty()
    expect plan_text().contains("running") and plan_text().contains("the edit is ignored")
  })
}

test "a saved block whose file has a temporary name is withdrawn" with scenarios {
  with_m31_planned((t, first) => {
    has_started = each(false, true)
    if has_started { wait(1h) }
    first.signal(:kill)
    name = each("m31.txt.orig", "tmpwm7mg4z1")
    rename("m31.txt", name)
    write_file("out/plan.txt", plan_text().replace("m31.txt", name))
    second = start_scheduler("--notice 0s")
    expect reports(second).size == 1 and reports(second)[0].starts_with("withdrawn {name}")
    block = if has_started { "{name}=M31@0" } else { "" }
    row = if name == "tmpwm7mg4z1" { "{name}?" } else { "" }
    expect plan_in_minutes(t) == "{block} {row}".trim()
  })
}

test "a backup or an unfinished upload of a subfolder isn't observed" with scenarios {
  before_the_night(t => {
    save([("ann/a.txt", block_text("M31", t))])
    scheduler = start_scheduler("--subfolders --notice 0s")
    for name in ["ann.bak", "ann.PART", "ann~", "tmpk3x9a_b2"] {
      write_file("in/{name}/a.txt", block_text("M31", t))
    }

    wait(6s)
    expect plan_in_minutes(t) == "ann/a.txt=M31@0 tmpk3x9a_b2/?"
    expect rows("Not taken") == ["tmpk3x9a_b2/ {looks_temporary}"]

    rename("ann.PART", "cy")
    wait(2s)
    expect table_in_minutes(t) == "ann/a.txt@0 cy/a.txt@20"
    rename("ann", each("ann.orig", "sedna2003"))
    wait(1s)
    expect table_in_minutes(t) == "cy/a.txt@20" and told(scheduler, "withdrawn") == 1
  })
}

test "an empty subfolder with a temporary name has a row, unless it's the plan folder"
    with scenarios {
  at_observatory(() => {
    plans = "in/sedna2003"
    _ = start_scheduler("--subfolders --notice 0s", plan_folder: plans)
    wait(6s)
    expect plan_text(plans).contains("Scheduled: none") and rows("Not taken", plans).is_empty()

    main_host().run_function(() => io.make_folders("in/sedna2004"))
    wait(15s)
    expect rows("Not taken", plans) == ["sedna2004/ {looks_temporary}"]

    main_host().run_function(() => io.remove("in/sedna2004"))
    wait(15s)
    expect rows("Not taken", plans).is_empty()
  })
}

test "a saved block in a subfolder that's now ruled out is withdrawn" with scenarios {
  before_the_night(t => {
    save([("ann/a.txt", block_text("M31", t)), ("ann/notes", "")])
    start_scheduler("--subfolders --notice 0s").signal(:kill)
    (name, row) = each(("ann.bak", ""), ("sedna2003", "sedna2003/?"))
    rename("ann", name)
    write_file("out/plan.txt", plan_text().replace("ann/", "{name}/"))
    _ = start_scheduler("--subfolders --notice 0s")
    expect plan_in_minutes(t) == row
  })
}
