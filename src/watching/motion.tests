import ./listing { Item }

// Each word is a file, as "name=contents".
fn folder(files: Str) -> Listing {
  items = files.words().map(word => {
    (name, contents) = word.cut('=')
    Item { name, contents: :bytes((contents else "").bytes) }
  })

  Listing { items, unread: [] }
}

fn renamed(from: Str, to: Str) -> List<unix.Change> {
  away = unix.Change { id: 1, kind: :moved_away, move_id: 1, name: from.bytes }
  [away, unix.Change { ..away, kind: :moved_here, name: to.bytes }]
}

// The one block is a=1. The folder was listed a second ago, and is listed again now. Returns the
// numbers of the signs that show, as motion.stet gives them.
fn signs(
  first: Str,
  second: Str,
  between: List<unix.Change> = [],
  meanwhile: List<unix.Change> = [],
  was_all_reported: Bool = true,
) -> List<Int> {
  (earlier, look, now) = (Look(folder(first)), Look(folder(second)), Clock.monotonic())
  var motion = Motion()
  motion.begin(Map.of_pairs([("a", listing.digest("1"))]), earlier)
  motion.trails.find_in(earlier, now - 1s)
  motion.follow(between, now)

  changes = between + meanwhile
  attempt = Attempt {
    listed: folder(second),
    began: now,
    has_rested: false,
    earlier,
    meanwhile,
    reported: LastReports(changes),
    was_all_reported,
  }

  motion.take_in(attempt, look, now)
  shown = [
    motion.is_any_missing(),
    motion.has_any_left_meanwhile(attempt, changes),
    motion.has_count_changed(attempt, look),
    motion.trails.has_any_moved(attempt.lately(), look, meanwhile),
  ]
  expect motion.is_any_on_the_move(attempt, look, changes) == shown.has(true)
  [1, 2, 3, 4].filter(number => shown[number - 1])
}

test "an edit that's over isn't a move, and nor is another file's rename" {
  expect signs("a=1", "a=2") == []
  expect signs("a=1 x=2", "a=1 x=2", meanwhile: renamed("x", "y")) == []
}

test "each sign catches something that the others miss" {
  expect signs("a=1 backup=1", "backup=1") == [1]
  expect signs("a=1", "a=1", meanwhile: renamed("a", "b")) == [2]
  expect signs("a=1", "a=2", was_all_reported: false) == [3]
  expect signs("a=1", "a=2 b=1", renamed("a", "b")) == [4]
}

test "a plain rename shows at both of its names" {
  expect signs("a=1", "b=1", renamed("a", "b")) == [1, 4]
}
