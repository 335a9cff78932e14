import clock
import system { Disks, FakeDisk }
import unix { FakeWatch }

with Fs, Disk, Disks, FileInfo, FileControl = FakeDisk.new(), Watch = FakeWatch.new()

fn inbox_with_a() -> Inbox {
  io.make_folders("in")
  io.save("in/a", "old")
  Inbox.open("in")
}

// Returns the next listing as "name=contents", while another program does `meanwhile`.
fn next_listing(edit inbox: Inbox, meanwhile: concurrent fn() fails io.Error) -> Text {
  listed = tasks.cancel_when(
    () => {
      inbox.wait_for_change()
      name: Text = if inbox.reach is :top_only { "a" } else { "ann/a" }
      inbox.read_at_rest(Map.of_pairs([(name, listing.digest("old"))]))
    },
    () => {
      meanwhile() catch e {
        if not tasks.is_canceled() { panic("{e}") }
      }

      _ = tasks.sleep(forever)
    },
  )

  listed.items
    .map(item => {
      :bytes(bytes) = item.contents else panic("{item.name} wasn't read")
      "{item.name}={bytes.utf8_lossy()}"
    })
    .join(" ")
}

test "adding, renaming and removing a file are each noticed" {
  var inbox = inbox_with_a()
  expect next_listing(edit inbox, () => io.save("in/b", "new")) == "a=old b=new"
  expect next_listing(edit inbox, () => io.rename("in/b", "in/c")) == "a=old c=new"
  expect next_listing(edit inbox, () => io.rename("in/c", "in/c.part")) == "a=old"
  expect next_listing(edit inbox, () => io.remove("in/a")) == ""
}

test "an editor that moves the old file away first doesn't withdraw it" {
  var inbox = inbox_with_a()
  listed = next_listing(edit inbox, () => {
    io.rename("in/a", "in/a~")
    _ = tasks.sleep(200ms)
    io.save("in/a", "new")
    io.remove("in/a~")
  })

  expect listed == "a=new"
}

test "temporary files and subfolders wake nothing" {
  var inbox = inbox_with_a()
  io.save("in/.a.swp", "x")
  io.make_folders("in/old")
  io.save("in/old/b", "x")
  start = Clock.monotonic()
  tasks.limit_waits(1m, () => inbox.wait_for_change())
  expect clock.since(start) >= 1m
}

test "a file that keeps changing doesn't hold up the rest" {
  var inbox = inbox_with_a()
  start = Clock.monotonic()
  listed = next_listing(edit inbox, () => {
    io.save("in/b", "new")
    while tasks.sleep(5ms) is :woke { io.save("in/log", "x") }
  })

  expect listed == "a=old b=new log=x" and clock.since(start) < 3s
}

test "a lock file that keeps coming and going doesn't hold up the rest" {
  var inbox = inbox_with_a()
  start = Clock.monotonic()
  listed = next_listing(edit inbox, () => {
    io.save("in/b", "new")
    while clock.since(start) < 10s and tasks.sleep(5ms) is :woke {
      io.remove("in/lock", durable: false)
      io.save("in/lock", "", durable: false)
    }
  })

  expect listed == "a=old b=new lock=" and clock.since(start) < 3s
}

// What another program may do with its own files.
type Chore = write(Spare) | remove(Spare) | rename(from: Spare, to: Spare)
type Spare = x | y | z

fn Chore.make(self) {
  match self {
    :write(spare) => io.save("in/{spare.name}", "", durable: false)
    :remove(spare) => io.remove("in/{spare.name}", durable: false)
    :rename(from, to) => {
      io.save("in/{from.name}", "", durable: false)
      io.rename("in/{from.name}", "in/{to.name}", durable: false)
    }
  }
}

test "whatever is done with other files, a block's save is listed in time" (chores: [Chore; 3]) {
  set_time_limit(120s)
  var inbox = inbox_with_a()
  start = Clock.monotonic()
  listed = next_listing(edit inbox, () => {
    io.save("in/a", "new")
    while clock.since(start) < 3s {
      for chore in chores { chore.make() }

      // Until it's overdue, the folder only has to be kept from resting.
      _ = tasks.sleep(if clock.since(start) < 1900ms { 100ms } else { 5ms })
    }
  })

  expect listed.starts_with("a=new") and clock.since(start) < 2100ms
}

// Rewrites in/log every millisecond, for that long.
fn keep_busy(time: Duration) {
  start = Clock.monotonic()
  while clock.since(start) < time {
    io.save("in/log", "x", durable: false)
    _ = tasks.sleep(1ms)
  }
}

// The folder is first listed after 250 ms of quiet, or after two seconds with none. These changes
// come just as it's listed, and skip the syncs that would delay them.
test "a listing is made again if a file may have been renamed or removed during it" {
  var inbox = inbox_with_a()
  (busy_time, pause) = each((1ms, 255ms), (2005ms, 0ms))
  is_rename = each(true, false)
  listed = next_listing(edit inbox, () => {
    keep_busy(busy_time)
    _ = tasks.sleep(pause)
    if is_rename {
      io.rename("in/a", "in/b", durable: false)
    } else {
      io.remove("in/a", durable: false)
    }
  })

  expect listed == if is_rename { "b=old log=x" } else { "log=x" }
}

test "a busy folder's listing is made again if a block's file is renamed a second time during it" {
  var inbox = inbox_with_a()
  listed = next_listing(edit inbox, () => {
    io.rename("in/a", "in/b", durable: false)
    io.save("in/a", "new", durable: false)
    keep_busy(1900ms)
    _ = tasks.sleep(200ms)
    io.save("in/log", "x", durable: false)  // The folder is overdue, so this starts a listing.
    _ = tasks.sleep(7ms)
    io.rename("in/b", "in/c", durable: false)
  })

  expect listed == "a=new c=old log=x"
}

test "a withdrawal from a busy folder is listed, a quarter of a second later" {
  var inbox = inbox_with_a()
  start = Clock.monotonic()
  listed = next_listing(edit inbox, () => {
    io.remove("in/a")
    keep_busy(1m)
  })

  expect listed == "log=x" and 2250ms <= clock.since(start) < 2400ms
}

test "a save that a busy folder's listing just missed is in the next one" {
  var inbox = inbox_with_a()
  listed = next_listing(edit inbox, () => {
    keep_busy(2005ms)
    io.save("in/a", "new", durable: false)
  })

  expect listed == "a=old log=x"
  start = Clock.monotonic()
  expect tasks.limit_waits(1m, () => next_listing(edit inbox, () => {})) == "a=new log=x"
  expect clock.since(start) < 1s
}

test "a folder that's moved away is a failure, and not a withdrawal of everything" {
  var inbox = inbox_with_a()
  expect next_listing(edit inbox, () => io.rename("in", "gone")) fails io.Error {
    reason: :missing,
    ..,
  }
}

test "a listing is made again if it may have missed an unreported rename" {
  var inbox = inbox_with_a()
  is_busy = each(false, true)
  listed = next_listing(edit inbox, () => {
    io.save("in/log", "x", durable: false)
    if is_busy { keep_busy(1990ms) }

    // The next listing has the names from before the rename, and the contents from after it.
    Fs.files["in/b"] = "old".bytes
    Fs.files["in/a"] = "new".bytes
    Fs.list.answer_next(:ok(["a", "log"]))
    if is_busy { keep_busy(1m) }
  })

  expect listed == "a=new b=old log=x"
}

fn inbox_with_subfolders() -> Inbox {
  io.make_folders("in/ann/old")
  for folder in [".git", "ann.bak", "sedna2003", "tonight"] { io.make_folders("in/{folder}") }
  io.save("in/ann/a", "old")
  Inbox.open("in", :subfolders("in/tonight"))
}

test "changes in subfolders, and to them, are noticed as soon as any" {
  var inbox = inbox_with_subfolders()
  start = Clock.monotonic()
  expect next_listing(edit inbox, () => io.save("in/ann/b", "new")) == "ann/a=old ann/b=new"
  expect next_listing(edit inbox, () => io.rename("in/ann", "in/cy")) == "cy/a=old cy/b=new"
  expect next_listing(edit inbox, () => io.remove("in/cy/b")) == "cy/a=old"
  expect next_listing(edit inbox, () => io.rename("in/cy/old", "in/di")) == "cy/a=old"
  expect next_listing(edit inbox, () => io.save("in/di/c", "new")) == "cy/a=old di/c=new"
  expect next_listing(edit inbox, () => io.remove_tree("in/cy")) == "di/c=new"
  expect clock.since(start) < time_between_looks
}

test "temporary files, deeper and hidden folders and the plan folder wake nothing" {
  var inbox = inbox_with_subfolders()
  io.save("in/ann/.a.swp", "x")
  io.save("in/ann/old/b", "x")
  for folder in [".git", "ann.bak", "sedna2003"] { io.save("in/{folder}/HEAD", "x") }
  io.save("in/tonight/plan.txt", "x")
  io.make_folders("in/ann/new")
  start = Clock.monotonic()
  tasks.limit_waits(1m, () => inbox.wait_for_change())
  expect clock.since(start) >= 1m
}

test "a subfolder's rename or removal is listed after a quarter of a second" {
  var inbox = inbox_with_subfolders()
  is_rename = each(true, false)
  start = Clock.monotonic()
  listed = next_listing(edit inbox, () => {
    io.rename("in/ann", if is_rename { "in/anna" } else { "gone" }, durable: false)
  })

  expect listed == (if is_rename { "anna/a=old" } else { "" }) and clock.since(start) < 300ms
}

// As above, the last change comes just as the folder is listed.
test "a busy folder's listing is made again if a block's subfolder is renamed during it" {
  var inbox = inbox_with_subfolders()
  way = each(0..4)
  listed = next_listing(edit inbox, () => {
    // These take the block to bob/a, and leave another file under its old name.
    if way == 1 or way == 2 { io.rename("in/ann", "in/bob", durable: false) }
    if way == 3 {
      io.make_folders("in/bob", durable: false)
      io.rename("in/ann/a", "in/bob/a", durable: false)
    }

    io.make_folders("in/ann", durable: false)
    if way > 0 { io.save("in/ann/a", "new", durable: false) }
    keep_busy(1900ms)
    _ = tasks.sleep(200ms)
    io.save("in/log", "x", durable: false)
    _ = tasks.sleep(7ms)
    match way {
      0 => io.rename("in/ann", "in/cy", durable: false)
      1 => io.rename("in/bob/a", "in/bob/b", durable: false)
      else => io.rename("in/bob", "in/cy", durable: false)
    }
  })

  expect listed == match way {
    0 => "cy/a=old log=x"
    1 => "ann/a=new bob/b=old log=x"
    else => "ann/a=new cy/a=old log=x"
  }
}

test "a subfolder that keeps coming and going doesn't hold up the rest" {
  var inbox = inbox_with_subfolders()
  start = Clock.monotonic()
  listed = next_listing(edit inbox, () => {
    io.save("in/ann/a", "new")
    while clock.since(start) < 10s {
      io.make_folders("in/lock", durable: false)
      io.save("in/lock/pid", "", durable: false)
      _ = tasks.sleep(3ms)
      io.remove_tree("in/lock", durable: false)
      _ = tasks.sleep(3ms)
    }
  })

  expect listed.starts_with("ann/a=new") and clock.since(start) < 2100ms
}
