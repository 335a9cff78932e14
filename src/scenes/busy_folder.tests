// While files keep moving, they keep their blocks, and other changes still reach the plan.
import tasks
import server/scenarios { read_file, remove_file, wait, write_file }
import ./observatory {
  Editor, before_the_night, block_text, closure, closures_shown, now, plan_in_minutes, plan_text,
  remove_unreported, rename, rename_unreported, reports, rows, start_scheduler, told,
  with_a_planned,
}

test "a file that's always being renamed doesn't keep a new one from its old name" with scenarios {
  with_a_planned((t, scheduler) => {
    rename("a.txt", "1")
    write_file("in/a.txt", block_text("B", t))
    for n in 1..75 {
      rename("{n}", "{n + 1}")
      _ = tasks.sleep(190ms)
    }

    expect plan_in_minutes(t).ends_with("=A@0 a.txt=B@20") and told(scheduler, "withdrawn") == 0
  })
}

fn numbered(prefix: Str, n: Int) -> Text { "{prefix}{n.zero_pad(3)}.txt" }

// The simulated disk takes 0.6 seconds to list these.
fn submit_300(t: Moment) {
  for n in 0..300 {
    write_file("in/{numbered("s", n)}", block_text("S{n}", t, t + 390m, length: 1m))
  }
}

// Takes a step every 0.2 seconds, and begins the scene a second in.
fn during_300(step: concurrent fn(Int), scene: concurrent fn()) {
  _ = tasks.all(
    () => for n in 0..300 {
      step(n)
      _ = tasks.sleep(200ms)
    },
    () => {
      _ = tasks.sleep(1s)
      scene()
    },
  )
}

test "a closure and a withdrawal reach the plan while 300 files are removed" with scenarios {
  set_time_limit(120s)
  before_the_night(t => {
    submit_300(t)
    write_file("in/pulled.txt", block_text("P", now() + 25s, now() + 25s, length: 3s))
    write_file("in/next.txt", block_text("X", now() + 30s, now() + 30s))
    scheduler = start_scheduler("--notice 0s")
    wait(2s)
    is_reported = each(true, false)
    during_300(
      n => {
        name = numbered("s", n)
        if is_reported { remove_file("in/{name}") } else { remove_unreported(name) }
      },
      () => {
        remove_file("in/pulled.txt")
        closed = closure(now(), none)
        write_file("out/closed.txt", closed)
        _ = tasks.sleep(15s)
        expect closures_shown() == closed and not plan_text().contains("pulled.txt")
        expect rows("Unscheduled").has("next.txt X 5 the dome is closed")
      },
    )

    wait(15s)
    expect plan_in_minutes(t) == "next.txt=X@none" and told(scheduler, "started") == 0
  })
}

test "a closure reaches the plan while 300 files are renamed, and none is withdrawn"
    with scenarios {
  set_time_limit(120s)
  before_the_night(t => {
    submit_300(t)
    scheduler = start_scheduler("--notice 0s")
    wait(2s)
    before = plan_in_minutes(t)
    is_reported = each(true, false)
    during_300(
      n => {
        (from, to) = (numbered("s", n), numbered("r", n))
        if is_reported { rename(from, to) } else { rename_unreported(from, to) }
      },
      () => {
        write_file("out/closed.txt", closure(t + 400m, t + 410m))
        _ = tasks.sleep(15s)
        expect closures_shown() == closure(t + 400m, t + 410m)
      },
    )

    wait(15s)
    expect plan_in_minutes(t) == before.replace("s", "r")
    expect told(scheduler, "renamed") == 300 and told(scheduler, "withdrawn") == 0
  })
}

// What may be done to blocks' files, over and over. None of it but `remove` withdraws a block.
type Shuffle =
  | remove
  | rename
  | rename_again
  | renumber
  | rename_subfolder
  | move_to_new_subfolder
  | rename_in_two_steps
  | swap
  | save(Editor)
  | save_with_a_backup

// Six blocks take their turns. `paths` says where each one's file is.
type Shuffler { t: Moment, is_alike: Bool, paths: List<Text>, vacant: Text = "free", turn: Int = 0 }

fn Shuffler.contents(self, block: Int) -> Text {
  block_text(if @is_alike { "S" } else { "S{block}" }, @t, length: 1m)
}

fn Shuffler.move(edit self, block: Int, take to: Text) {
  rename(@paths[block], to)
  @vacant = replace(edit @paths[block], to)
}

fn Shuffler.make(edit self, shuffle: Shuffle) {
  @turn += 1
  (block, next) = (@turn % 4, (@turn + 1) % 4)
  path = copy @paths[block]
  match shuffle {
    :remove => if read_file("in/z{@turn}") is not none { remove_file("in/z{@turn}") }
    :rename => @move(block, "n{@turn}")
    :rename_again => @move(4, "n{@turn}")
    :renumber => @move(block, @vacant)
    :rename_subfolder => {
      rename(@paths[5].cut('/').0, "d{@turn}")
      @paths[5] = "d{@turn}/a"
    }
    :move_to_new_subfolder => after_a_moment(() => {
      write_file("in/e{@turn}/.keep", "")
      @move(block, "e{@turn}/n{@turn}")
    })
    :rename_in_two_steps => {
      rename(path, "moving.tmp")
      after_a_moment(() => rename("moving.tmp", "n{@turn}"))
      @paths[block] = "n{@turn}"
    }
    :swap => {
      rename(path, "swap.tmp")
      rename(@paths[next], path)
      after_a_moment(() => rename("swap.tmp", @paths[next]))
      @paths.swap(block, next)
    }
    :save(editor) => {
      editor.begin(path, @contents(block))
      after_a_moment(() => editor.finish(path, @contents(block)))
    }
    :save_with_a_backup => {
      rename(path, "backup")
      write_file("in/{path}", "")
      after_a_moment(() => {
        write_file("in/{path}", @contents(block))
        remove_file("in/backup")
      })
    }
  }
}

// The files are then left alone for long enough that one whole listing finds them.
fn after_a_moment(finish: fn()) {
  _ = tasks.sleep(150ms)
  finish()
  _ = tasks.sleep(100ms)
}

fn shuffle_through_other_changes(shuffles: [Shuffle], pause: Duration, is_alike: Bool) {
  before_the_night(t => {
    var shuffler = Shuffler { t, is_alike, paths: ["a0", "a1", "a2", "a3", "a4", "d/a"] }
    for block, path in shuffler.paths { write_file("in/{path}", shuffler.contents(block)) }
    for name in ["edited", "pulled", "renamed", "z1", "z2", "z9", "z10", "z11", "z12"] {
      write_file("in/{name}", block_text(name, t + 1h, t + 2h, length: 1m))
    }

    scheduler = start_scheduler("--subfolders --notice 0s")
    until = Clock.monotonic() + 16s
    _ = tasks.all(
      () => while Clock.monotonic() < until {
        for shuffle in shuffles {
          shuffler.make(shuffle)
          _ = tasks.sleep(pause)
        }
      },
      () => {
        _ = tasks.sleep(1s)
        write_file("out/closed.txt", closure(t + 200m, t + 210m))
        write_file("in/edited", block_text("E", t + 1h, t + 2h, length: 1m))
        write_file("in/new", block_text("N", t + 30m, t + 30m))
        remove_file("in/pulled")
        rename("renamed", "kept")
        _ = tasks.sleep(until - Clock.monotonic())
        blocks = plan_in_minutes(t).words().list()
        expect closures_shown() == closure(t + 200m, t + 210m)
          and not plan_in_minutes(t).contains("pulled")
        expect ["edited=E@60", "kept=renamed@62", "new=N@30"].all(block => blocks.has(block))
      },
    )

    wait(6s)
    blocks = plan_in_minutes(t).words().filter(block => block.contains("=S"))
    expect blocks.map(block => block.cut('@').1?.to_int()) == [0, 1, 2, 3, 4, 5]
    paths = blocks.map(block => copy block.cut('=').0)
    expect if is_alike {
      paths.sorted() == shuffler.paths.sorted()
    } else {
      paths == shuffler.paths
    }

    allowed = ["renamed", "withdrawn z", "withdrawn pulled"]
    expect reports(scheduler).filter(line => not allowed.any(start => line.starts_with(start)))
      == []
  })
}

test "however files go on being shuffled, they keep their blocks, and other changes get through" (
  shuffles: [Shuffle; 3],
  pause: u8,
  is_alike: Bool,
) with scenarios {
  set_time_limit(120s)
  shuffle_through_other_changes(shuffles, Duration.from_ms(pause % 200) + 10ms, is_alike)
}

test "so they do in shuffles that are hard to follow" with scenarios {
  set_time_limit(120s)
  shuffles: [Shuffle; 3] = each(
    [:remove, :save(:removing_first), :rename],
    [:save(:in_place), :save(:moving_away_first), :rename_subfolder],
    [:rename_subfolder, :move_to_new_subfolder, :move_to_new_subfolder],
    [:save_with_a_backup, :rename, :renumber],
    [:remove, :swap, :save(:in_place)],
    [:renumber, :remove, :save_with_a_backup],
    [:rename_subfolder, :save_with_a_backup, :renumber],
    [:move_to_new_subfolder, :rename_in_two_steps, :save(:in_place)],
    [:save(:in_place), :save(:in_place), :rename_in_two_steps],
  )
  shuffle_through_other_changes(
    shuffles,
    each(10ms, 11ms, 12ms, 14ms, 78ms, 116ms),
    each(false, true),
  )
}
