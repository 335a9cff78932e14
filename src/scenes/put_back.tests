// Which file brings back a block that was withdrawn after it started.
import server/scenarios { remove_file, wait }
import /src/main { at_observatory }
import ./observatory {
  before_the_night, block_text, note, now, plan_in_minutes, rows, save, start_scheduler,
  with_a_planned,
}

test "a started block that's withdrawn only comes back in its own subfolder" with scenarios {
  before_the_night(t => {
    (began, contents) = (now(), block_text("X", now(), t + 2h))
    save([("ann/m31.txt", contents)])
    _ = start_scheduler("--subfolders --notice 0s")
    wait(5s)
    remove_file("in/ann/m31.txt")
    wait(2s)
    save([("bob/m31.txt", contents)])
    expect plan_in_minutes(began) == "ann/m31.txt=X@0 bob/m31.txt=X@20"
    expect note("ann/m31.txt") == "running, withdrawn after it started"

    save([("ann/back.txt", contents)])
    expect plan_in_minutes(began) == "ann/back.txt=X@0 bob/m31.txt=X@20"
      and note("ann/back.txt") == "running"
  })
}

test "it only comes back with the contents that it started with, even after a restart"
    with scenarios {
  before_the_night(t => {
    (original, m42) = (block_text("X", now(), t + 2h, length: 2s), block_text("M42", t))
    save([("a.txt", original)])
    first = start_scheduler("--notice 0s")
    wait(10s)
    save([("a.txt", m42)])
    wait(1s)
    remove_file("in/a.txt")
    wait(2s)
    save([("m42.txt", m42)])
    expect plan_in_minutes(t) == "a.txt=X@-59 m42.txt=M42@0"

    first.signal(:kill)
    _ = start_scheduler("--notice 0s")
    save([("a.txt", original)])
    expect plan_in_minutes(t) == "a.txt=X@-59 m42.txt=M42@0" and note("a.txt") == "over"
  })
}

test "a # line makes a withdrawn block's text a new block" with scenarios {
  at_observatory(() => {
    t = now()
    save([("a.txt", block_text("X", t))])
    _ = start_scheduler("--notice 0s")
    wait(2s)
    running = rows("Scheduled")[0]
    expect note("a.txt") == "running"

    remove_file("in/a.txt")
    wait(2s)
    save([("again.txt", "{block_text("X", t)}# again\n")])
    expect rows("Scheduled")[0] == "{running}, withdrawn after it started"
    expect rows("Scheduled")[1].starts_with(running.words().list()[1])  // That's when a.txt ends.
    expect plan_in_minutes(t) == "a.txt=X@0 again.txt=X@20"
  })
}

test "a started block whose empty file is removed doesn't take the next slow save" with scenarios {
  with_a_planned((t, _) => {
    wait(61m)
    save([("a.txt", "")])
    remove_file("in/a.txt")
    wait(1s)
    save([("b.txt", "")])
    save([("b.txt", block_text("B", t))])
    expect plan_in_minutes(t) == "a.txt=A@0 b.txt=B@20"

    // Nor is it observed again if its file comes back.
    save([("a.txt", "")])
    save([("a.txt", block_text("A", t))])
    expect plan_in_minutes(t) == "a.txt=A@0 b.txt=B@20"
  })
}
