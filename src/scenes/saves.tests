// A block stays with its file through slow saves and renames.
import tasks
import server/scenarios { remove_file, wait, write_file }
import /src/main { at_observatory }
import ./observatory {
  Editor, before_the_night, block_text, in_a_busy_folder, now, plan_in_minutes, plan_text, rename,
  reports, rows, save, start_scheduler, submit_ten_minutes, table_in_minutes, time_of_day,
  with_a_planned,
}

test "a block keeps its place while its file is half-written" with scenarios {
  at_observatory(() => {
    t = now()
    submit_ten_minutes("a", t + 10m, t + 10m)
    _ = start_scheduler(twilight: t + 2h)
    edited = block_text("star", t + 15m, t + 15m, length: 10m, priority: 15)
    write_file("in/a", edited.trim_suffix("5\n"))
    wait(1m)
    expect table_in_minutes(t) == "a@10" and plan_text().contains("half-written")
    write_file("in/a", edited)
    wait(1s)
    expect table_in_minutes(t) == "a@15" and not plan_text().contains("half-written")
  })
}

test "a file may have exactly 1 MiB, and keeps its place if it grows past that" with scenarios {
  before_the_night(t => {
    padded = "{block_text("A", t)}#".pad_end(1_048_575, 'x')
    save([("a.txt", "{padded}\n")])
    _ = start_scheduler("--notice 0s")
    expect table_in_minutes(t) == "a.txt@0" and rows("Not taken").is_empty()

    save([("a.txt", "{padded}x\n")])
    expect table_in_minutes(t) == "a.txt@0"
    expect rows("Not taken") == ["a.txt it's too large; its last good version stands"]
  })
}

test "two files that are saved slowly in turn keep their blocks, started or not" with scenarios {
  with_a_planned((t, scheduler) => {
    save([("b.txt", block_text("B", t))])
    if each(false, true) {
      wait(61m)
      expect plan_text().contains("running")
    }

    save([("a.txt", "")])
    expect plan_in_minutes(t) == "a.txt=A@0 b.txt=B@20 a.txt?"
    save([("a.txt", block_text("A", t)), ("b.txt", "")])
    expect plan_in_minutes(t) == "a.txt=A@0 b.txt=B@20 b.txt?"
    save([("b.txt", block_text("B", t))])
    expect plan_in_minutes(t) == "a.txt=A@0 b.txt=B@20" and reports(scheduler).is_empty()
  })
}

test "a stray empty file doesn't take a block that's saved slowly" with scenarios {
  with_a_planned((t, scheduler) => {
    save([("notes.txt", "")])
    save([("a.txt", "")])
    save([("a.txt", block_text("A", t))])
    expect plan_in_minutes(t) == "a.txt=A@0 notes.txt?" and reports(scheduler).is_empty()
  })
}

test "a file that's made as a slow save ends is a new block" with scenarios {
  with_a_planned((t, scheduler) => {
    save([("a.txt", "")])
    save([("a.txt", block_text("A", t)), ("b.txt", "")])
    expect plan_in_minutes(t) == "a.txt=A@0 b.txt?"
    save([("b.txt", block_text("B", t))])
    expect plan_in_minutes(t) == "a.txt=A@0 b.txt=B@20" and reports(scheduler).is_empty()
    expect scheduler.stdout()
      .lines()
      .any(line => line.contains("b.txt") and line.contains("newly submitted"))
  })
}

test "a block whose empty file is removed doesn't live on in a stray one" with scenarios {
  with_a_planned((t, scheduler) => {
    save([("notes.txt", "")])
    save([("a.txt", "")])
    remove_file("in/a.txt")
    wait(1s)
    expect plan_in_minutes(t) == "notes.txt?"
    expect reports(scheduler) == ["withdrawn a.txt was at {time_of_day(t)} its file is gone"]
  })
}

test "a slow save that ends while the scheduler is down keeps its block" with scenarios {
  with_a_planned((t, first) => {
    save([("notes.txt", "")])
    save([("a.txt", "")])
    first.signal(:kill)
    save([("a.txt", block_text("A", t))])
    second = start_scheduler(twilight: t + 4h)
    expect plan_in_minutes(t) == "a.txt=A@0 notes.txt?" and reports(second).is_empty()
  })
}

test "a block follows its empty file through a rename" with scenarios {
  with_a_planned((t, scheduler) => {
    save([("notes.txt", "")])
    save([("a.txt", "")])
    rename("a.txt", "z.txt")
    wait(1s)
    save([("z.txt", block_text("A", t))])
    expect plan_in_minutes(t) == "z.txt=A@0 notes.txt?"
    expect reports(scheduler) == ["renamed z.txt it was a.txt"]
  })
}

test "valid files that swap names keep their blocks" with scenarios {
  with_a_planned((t, scheduler) => {
    save([("b.txt", block_text("B", t))])
    rename("a.txt", "swap.tmp")
    rename("b.txt", "a.txt")
    rename("swap.tmp", "b.txt")
    wait(1s)
    expect plan_in_minutes(t) == "b.txt=A@0 a.txt=B@20"
    expect reports(scheduler) == ["renamed b.txt it was a.txt", "renamed a.txt it was b.txt"]
  })
}

test "a running block that an editor saves in a busy folder isn't observed again" with scenarios {
  with_a_planned((t, scheduler) => {
    wait(61m)
    in_a_busy_folder(() => {
      for _ in 0..20 {
        rename("a.txt", "a.txt~")
        _ = tasks.sleep(200ms)
        write_file("in/a.txt", block_text("A2", t))
        _ = tasks.sleep(130ms)
      }
    })

    wait(1s)
    expect reports(scheduler).is_empty() and plan_in_minutes(t) == "a.txt=A@0 a.txt? log?"
  })
}

// A save takes up to 240 ms, and the next one begins up to 255 ms later.
data Save { editor: Editor, is_of_a: Bool, hurry: u8, pause: u8 }

fn Save.make(self, t: Moment) {
  (name, target) = if @is_of_a { ("a.txt", "A") } else { ("b.txt", "B") }
  @editor.begin(name, block_text(target, t))
  _ = tasks.sleep(Duration.from_ms(240 - @hurry % 240))
  @editor.finish(name, block_text(target, t))
  _ = tasks.sleep(Duration.from_ms(@pause))
}

test "no run of saves withdraws a block, in a quiet folder or a busy one" (
  saves: [Save; 16],
  is_busy: Bool,
) with scenarios {
  set_time_limit(120s)
  with_a_planned((t, scheduler) => {
    save([("b.txt", block_text("B", t))])
    if is_busy {
      in_a_busy_folder(() => for one in saves { one.make(t) })
    } else {
      for one in saves { one.make(t) }
    }

    remove_file("in/log")
    wait(1s)
    expect reports(scheduler).is_empty() and plan_in_minutes(t) == "a.txt=A@0 b.txt=B@20"
  })
}
