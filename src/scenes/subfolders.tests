// Submissions in subfolders, with --subfolders.
import file_details
import io
import sim
import tasks
import server/scenarios { main_host, read_file, run_command, wait, write_file }
import /src/main { at_observatory }
import ./observatory {
  before_the_night, block_text, deny, in_a_busy_folder, now, plan_in_minutes, plan_stat, plan_text,
  rename, reports, rows, save, start_scheduler, table_in_minutes, told, write_unreported,
}

fn remove_subfolder(name: Str) { main_host().run_function(() => io.remove_tree("in/{name}")) }

fn set_mode(subfolder: Str, mode: Int) {
  main_host().run_function(() => file_details.chmod("in/{subfolder}", mode))
}

test "--help gives --subfolders" with scenarios {
  at_observatory(() => { expect run_command("--help").stdout.contains("--subfolders") })
}

test "files that are alike in different subfolders are different blocks, given the option"
    with scenarios {
  before_the_night(t => {
    save([
      ("m31.txt", block_text("M31", t)),
      ("bob/m31.txt", block_text("M31", t)),
      ("ann/m31.txt", block_text("M31", t)),
    ])
    if each(true, false) {
      _ = start_scheduler("--subfolders --notice 0s")
      expect table_in_minutes(t) == "ann/m31.txt@0 bob/m31.txt@20 m31.txt@40"
    } else {
      _ = start_scheduler("--notice 0s")
      expect plan_in_minutes(t) == "m31.txt=M31@0"
    }
  })
}

test "a subfolder may come and go during the night" with scenarios {
  before_the_night(t => {
    scheduler = start_scheduler("--subfolders --notice 0s")
    main_host().run_function(() => io.make_folders("in/cy"))
    save([("cy/a.txt", block_text("M31", t))])
    expect table_in_minutes(t) == "cy/a.txt@0"
      and scheduler.stdout().contains("scheduled  cy/a.txt")
    expect scheduler.stderr().contains(`"file":"cy/a.txt"`)

    write_unreported("cy/a.txt", block_text("M31", t, priority: 6))
    wait(15s)
    expect plan_text().contains("cy/a.txt  M31     6")

    remove_subfolder("cy")
    wait(1s)
    expect told(scheduler, "withdrawn") == 1
      and plan_in_minutes(t) == ""
      and scheduler.exit_code() is none
  })
}

test "moving a file into a subfolder is a rename, and so is renaming the subfolder" with scenarios {
  before_the_night(t => {
    save([("a.txt", block_text("M31", t)), ("ann/b.txt", block_text("X", t))])
    scheduler = start_scheduler("--subfolders --notice 0s")
    rename("a.txt", "ann/a.txt")
    wait(3s)
    rename("ann", "anna")
    wait(1s)
    expect plan_in_minutes(t) == "anna/a.txt=M31@0 anna/b.txt=X@20"
      and told(scheduler, "renamed") == 3
    expect told(scheduler, "withdrawn") == 0 and told(scheduler, "scheduled") == 2
  })
}

test "deeper folders, links and the plan folder give no blocks, and bring no replans"
    with scenarios {
  before_the_night(t => {
    save([("ann/old/a.txt", block_text("M31", t)), ("tonight/closed.txt", "# Open\n")])
    write_file("elsewhere/b.txt", block_text("M31", t))
    main_host().run_function(() => {
      file_details.make_symlink("../elsewhere", "in/bob")
      file_details.make_symlink("in/tonight", "out")  // The helpers look for the plan there.
    })

    _ = start_scheduler("--subfolders --notice 0s", plan_folder: each("in/tonight", "out"))
    before = plan_stat()
    expect (read_file("in/tonight/plan.txt") else "").contains(
      "Scheduled: none\n\nUnscheduled: none\n\nNot taken:\nFILE  WHY\nbob   it's a symbolic link, which isn't followed\n\n"
    )
    wait(15s)
    expect plan_stat() == before and before is not none
  })
}

test "after a restart without the option, the files in subfolders count as removed" with scenarios {
  at_observatory(() => {
    t = now()
    save([("ann/a.txt", block_text("X", t)), ("ann/b.txt", block_text("X", t + 60m, t + 180m))])
    first = start_scheduler("--subfolders --notice 0s")
    wait(5s)
    times_of_a = rows("Scheduled")[0].first_bytes(17)
    first.signal(:kill)
    _ = start_scheduler("--notice 0s")
    expect plan_in_minutes(t) == "ann/a.txt=X@0"
    expect rows("Scheduled") == ["{times_of_a} ann/a.txt X 5 running, withdrawn after it started"]
  })
}

test "a subfolder that's never gone for a quarter of a second withdraws nothing" with scenarios {
  before_the_night(t => {
    save([("ann/a.txt", block_text("M31", t))])
    scheduler = start_scheduler("--subfolders --notice 0s")
    pause = each(0ms, 30ms)
    in_a_busy_folder(
      () => for _ in 0..20 {
        rename("ann", ".away")
        _ = tasks.sleep(230ms)
        rename(".away", "ann")
        _ = tasks.sleep(pause)
      }
    )

    wait(1s)
    expect reports(scheduler).is_empty() and plan_in_minutes(t) == "ann/a.txt=M31@0 log?"
  })
}

test "subfolders that Linux has no watches for are still looked at" with scenarios {
  before_the_night(t => {
    main_host().edit_disk(disk => { disk.max_watches = 3 })
    files: List<(Str, Str)> = [
      ("a/x", block_text("M31", t)),
      ("b/x", block_text("M31", t)),
      ("c/x", block_text("M31", t)),
    ]
    is_at_startup = each(true, false)
    if is_at_startup { save(files) }
    scheduler = start_scheduler("--subfolders --notice 0s")
    save(files)
    save([("d/x", block_text("M31", t))])
    wait(14s)
    expect table_in_minutes(t) == "a/x@0 b/x@20 c/x@40 d/x@60"
    expect scheduler.stderr().count("the subfolders can't all be watched") == 1

    save([("x", block_text("M31", t))])
    expect table_in_minutes(t).ends_with(" x@80")
  })
}

test "astronomers who make their subfolders at the same time each get a slot" with scenarios {
  before_the_night(t => {
    scheduler = start_scheduler("--subfolders --notice 0s")

    // Some orders stall each disk call for seconds, so that no save ends within the wait.
    sim.set_max_delay(20ms)
    simulate(only: [], () => {
      _ = tasks.map_index(3, n => {
        _ = tasks.sleep(130ms * n)
        write_file("in/{n}/m31.txt.part", block_text("M31", t))
        rename("{n}/m31.txt.part", "{n}/m31.txt")
      })

      wait(10s)
    })

    slots = table_in_minutes(t).words().list()
    expect slots.map(slot => slot.cut('@').0).sorted() == ["0/m31.txt", "1/m31.txt", "2/m31.txt"]
    expect slots.map(slot => slot.cut('@').1 else "") == ["0", "20", "40"]
    expect reports(scheduler).is_empty()
  })
}

const unlisted = "ann/ it can't be listed: access is denied"

test "the blocks of a subfolder that can't be listed stand until it can be" with scenarios {
  before_the_night(t => {
    save([("ann/a.txt", block_text("M31", t))])
    var scheduler = start_scheduler("--subfolders --notice 0s")
    is_reported = each(true, false)
    if is_reported { set_mode("ann", 0) } else { deny(["in/ann"]) }
    wait(if is_reported { 1s } else { 15s })
    expect rows("Not taken") == [unlisted] and plan_in_minutes(t) == "ann/a.txt=M31@0 ann/?"
    expect told(scheduler, "ignored") == 1

    if each(false, true) {
      scheduler.signal(:kill)
      scheduler = start_scheduler("--subfolders --notice 0s")
    }

    // It has the same contents, and is in the plan as soon as ever.
    write_file("in/bob/b.txt", block_text("M31", t))
    wait(500ms)
    expect plan_in_minutes(t) == "ann/a.txt=M31@0 bob/b.txt=M31@20 ann/?"

    before = plan_stat()
    wait(15s)
    expect plan_stat() == before

    if is_reported { set_mode("ann", 0o755) } else { deny([]) }
    wait(if is_reported { 1s } else { 15s })
    expect plan_in_minutes(t) == "ann/a.txt=M31@0 bob/b.txt=M31@20"
      and reports(scheduler).is_empty()

    save([("ann/c.txt", block_text("M31", t))])
    expect plan_in_minutes(t) == "ann/a.txt=M31@0 bob/b.txt=M31@20 ann/c.txt=M31@40"
  })
}

test "the rows of a subfolder that can't be listed stand too, and its blocks start" with scenarios {
  before_the_night(t => {
    save([
      ("ann/a", block_text("M31", t)),
      ("ann/b", block_text("M31", t)),
      ("ann/c", block_text("M31", t)),
      ("ann/d", ""),
      ("ann/4913", ""),
    ])
    scheduler = start_scheduler("--subfolders --notice 0s")
    wait(61m)
    save([("ann/a", block_text("M31", t, priority: 6)), ("ann/b", "")])
    (before, complaints) = (rows("Not taken"), told(scheduler, "ignored"))
    set_mode("ann", 0)
    wait(20m)
    expect rows("Not taken") == [unlisted] + before and before.size == 4
    expect told(scheduler, "started") == 2 and told(scheduler, "ignored") == complaints + 1

    set_mode("ann", 0o755)
    wait(1s)
    expect rows("Not taken") == before and told(scheduler, "ignored") == complaints + 1
    expect table_in_minutes(t) == "ann/a@0 ann/b@20 ann/c@40" and reports(scheduler).is_empty()
  })
}

test "a subfolder that can't be listed keeps no blocks once it's gone, or the option is"
    with scenarios {
  before_the_night(t => {
    save([("ann/a.txt", block_text("M31", t))])
    first = start_scheduler("--subfolders --notice 0s")
    set_mode("ann", 0)
    wait(1s)
    if each(true, false) {
      rename("ann", ".gone")
      wait(1s)
    } else {
      first.signal(:kill)
      _ = start_scheduler("--notice 0s")
    }

    expect plan_in_minutes(t) == ""
  })
}

// What astronomers may do with their subfolders. All of their files are alike.
type Owner = ann | bob | cy
type Own = x | y

type Tidying =
  | submit(Owner, Own)
  | move(from: Owner, to: Owner, Own)
  | rename(from: Owner, to: Owner)
  | remove(Owner)
  | lock_or_unlock(Owner)
  | restart

// Where the block that has a start should be.
data Slot { owner: Owner, own: Own, minute: Int }

test "whatever is done with subfolders, each block stays with its own file" (steps: [Tidying; 8])
    with scenarios {
  set_time_limit(120s)
  before_the_night(t => {
    var slots: List<Slot> = [
      Slot { owner: :ann, own: :y, minute: 0 },
      Slot { owner: :bob, own: :y, minute: 20 },
    ]
    var locked = Set<Owner>()
    save([("ann/y", block_text("M31", t)), ("bob/y", block_text("M31", t)), ("cy/.keep", "")])
    var scheduler = start_scheduler("--subfolders --notice 0s")
    for step in steps {
      match step {
        :submit(owner, own) if not locked.has(owner) => {
          write_file("in/{owner.name}/{own.name}", block_text("M31", t))
          if not slots.any(slot => slot.owner == owner and slot.own == own) {
            free = List
              .filled_by(6, n => n)
              .first_where(n => not slots.any(slot => slot.minute == 20 * n))
            slots.push(Slot { owner, own, minute: 20 * (free else panic("there are six names")) })
          }
        }
        :move(from, to, own) if not locked.has(from) and not locked.has(to) => {
          if slots.any(slot => slot.owner == to and slot.own == own) { continue }
          edit moving =
            slots.first_where(slot => slot.owner == from and slot.own == own) else continue
          rename("{from.name}/{own.name}", "{to.name}/{own.name}")
          moving.owner = to
        }
        :rename(from, to) if not locked.has(from) and not locked.has(to) => {
          if from == to or slots.any(slot => slot.owner == to) { continue }
          remove_subfolder(to.name)
          rename(from.name, to.name)
          write_file("in/{from.name}/.keep", "")
          for edit slot in slots {
            if slot.owner == from { slot.owner = to }
          }
        }
        :remove(owner) if not locked.has(owner) => {
          remove_subfolder(owner.name)
          write_file("in/{owner.name}/.keep", "")
          slots.retain(slot => slot.owner != owner)
        }
        :lock_or_unlock(owner) => {
          if locked.has(owner) { _ = locked.swap_remove(owner) } else { locked.add(owner) }
          set_mode(owner.name, if locked.has(owner) { 0 } else { 0o755 })
        }
        :restart => {
          scheduler.signal(:kill)
          scheduler = start_scheduler("--subfolders --notice 0s")
        }
        else => continue
      }

      wait(1s)
      blocks = slots.map(slot => "{slot.owner.name}/{slot.own.name}=M31@{slot.minute}")
      unlistable = Owner.all.filter(owner => locked.has(owner)).map(owner => "{owner.name}/?")
      expect plan_in_minutes(t) == (blocks + unlistable).join(" ")
    }
  })
}
