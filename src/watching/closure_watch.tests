import clock
import file_details
import system { Disks, FakeDisk }
import unix { FakeWatch }

with Fs, Disk, Disks, FileInfo, FileControl = FakeDisk.new(), Watch = FakeWatch.new()

const path = "out/closed.txt"

fn holding(text: Str) -> Contents { :bytes(copy text.bytes) }

fn write(text: Str) { io.save(path, text, durable: false) }

// The file holds "old". Returns its next reading and how long that took, while another program
// does `meanwhile`.
fn next_reading(meanwhile: concurrent fn() fails io.Error) -> (Contents, Duration) {
  io.make_folders("out")
  io.save("out/plan.txt", "")  // A removal that empties a folder is reported late.
  write("old")
  start = Clock.monotonic()
  contents = tasks.cancel_when(
    () => {
      tasks.limit_waits(1m, () => wait_for_change("out", holding("old")))
      read_at_rest("out", holding("old"), 2s)
    },
    () => {
      _ = tasks.sleep(1s)
      meanwhile() catch e {
        if not tasks.is_canceled() { panic("{e}") }
      }

      _ = tasks.sleep(forever)
    },
  )

  (contents, clock.since(start) - 1s)
}

test "a save or a removal is read after a quarter of a second" {
  is_save = each(true, false)
  (contents, time) = next_reading(() => if is_save { write("new") } else { io.remove(path) })
  expect contents == if is_save { holding("new") } else { :absent }
  expect 250ms <= time < 300ms
}

test "one that isn't reported is found by the next look" {
  (contents, time) = next_reading(() => { Fs.files[path] = "new".bytes })
  expect contents == holding("new") and time < 5s
}

test "a save in several writes is read whole" {
  (contents, _) = next_reading(
    () => for text in ["", "n", "ne", "new"] {
      write(text)
      _ = tasks.sleep(200ms)
    }
  )

  expect contents == holding("new")
}

test "a file that keeps changing is read after two seconds" {
  (_, time) = next_reading(
    () => for n in 0..100 {
      write("{n}")
      _ = tasks.sleep(100ms)
    }
  )

  expect 2s <= time < 2100ms
}

test "a file that's never gone for a quarter of a second isn't absent, and holds nothing up" {
  is_reported = each(true, false)
  (contents, time) = next_reading(() => {
    write("new")
    _ = tasks.sleep(50ms)
    for _ in 0..20 {
      if is_reported { io.remove(path, durable: false) } else { _ = Fs.files.swap_remove(path) }
      _ = tasks.sleep(240ms)
      if is_reported {
        write("new")
      } else {
        Fs.files[path] = "new".bytes
        _ = tasks.sleep(20ms)
      }
    }
  })

  expect contents == holding("new") and time < 2100ms
}

test "other files wake nothing, and a folder that has gone isn't a removal" {
  (contents, time) = next_reading(() => {
    io.save("out/plan.txt", "x")
    io.save("out/.closed.txt.swp", "x")
    io.rename("out", "earlier")
  })

  expect contents is :unreadable(_) and time >= 59s
}

test "the file in a new plan folder is watched" {
  (contents, time) = next_reading(() => {
    io.make_folders("next")
    io.save("next/closed.txt", "old")
    io.rename("out", "earlier")
    io.rename("next", "out")
    _ = tasks.sleep(1s)
    write("new")
  })

  expect contents == holding("new") and time < 1500ms
}

test "a link that leads nowhere, a folder and a forbidden file aren't absent" {
  io.make_folders("out")
  match each(0..3) {
    0 => file_details.make_symlink("nowhere", path)
    1 => io.make_folders(path)
    else => {
      write("old")
      Fs.denied = [path]
    }
  }

  expect read("out") is :unreadable(_)
}
