// Follows the blocks' files from one listing to the next, by their contents and by the renames that
// Linux reports. In a folder that never rests, that tells which files can't be judged yet.
import unix
import model/file_names { own_name, subfolder_with_slash }
import ./looks { Look, Mark }
import ./reports { Renames, is_departure, name_in }

internal type Trails {
  // By the name that the block has in the plan.
  by_name: Map<Text, Trail> = Map(),

  // When each file that has a block's contents, and not its name, was first listed with them.
  arrivals: Map<(Text, Mark), MonotonicTime> = Map(),

  // When each new file was reported.
  created: Map<Text, MonotonicTime> = Map(),
}

data Trail {
  mark: Mark,
  place: Text,  // The last name that the file is known to have had.
  move_id: Int? = none,  // Of a rename whose new name hasn't been reported.
  is_gone: Bool = false,  // It was reported to have left `place`, and hasn't turned up since.
  is_replaced: Bool = false,  // Another block's file has been renamed to `place`.
  is_untraced: Bool = false,  // Reports were lost while it was on the move.
  is_standing: Bool = false,  // It stood in the last plan, and hasn't been back under its name.
  misses: Int = 0,  // How many listings in a row haven't had it.
  lost_at: MonotonicTime? = none,  // The last sign of it, while they haven't.
  written_at: MonotonicTime? = none,  // When a save was last reported, if it hasn't moved since.
}

internal fn Trails.new() -> Trails { Trails {} }

// `expected` has the digest of each block's file. One that's always being renamed may never be
// listed, so what's known of its place is kept.
internal fn Trails.begin(edit self, expected: Map<Text, Text>) {
  earlier = replace(edit self, Trails {})
  for name, digest in expected {
    mark = Mark.digest(digest)
    @by_name[name] = match earlier.by_name.get(name) {
      some(was) if was.is_standing => Trail { ..was, mark, misses: 0, lost_at: none }
      else => Trail { mark, place: name }
    }
  }
}

internal fn Trails.follow(edit self, changes: [unix.Change], now: MonotonicTime) {
  var holders = Map<Text, Text>(), renames = Renames()
  for name, trail in @by_name {
    if not trail.is_replaced { holders[trail.place] = name }
    if trail.move_id is some(id) { renames.begin(id, name) }
  }

  var carried = Set<Text>()  // The blocks whose subfolders have moved.
  for change in changes {
    path = name_in(change)
    if holders.get(path) is some(name) { @by_name[name].is_gone = is_departure(change.kind) }

    if change.kind is :created and not change.was_listed { @created[path] = now }
    match change.kind {
      :moved_away => for name in blocks_at(path, holders) {
        edit trail = @by_name[name]
        (trail.move_id, trail.written_at) = (change.move_id, none)
        renames.begin(change.move_id, name)
      }
      :moved_here => for name in renames.end(change.move_id) {
        edit trail = @by_name[name]
        _ = holders.swap_remove(trail.place)
        place = if change.is_folder { path + own_name(trail.place) } else { copy path }
        trail.move_to(place)
        if not change.is_folder { trail.is_gone = false }

        // The watch lists a subfolder that has moved, unless it has moved again by then.
        will_be_listed = change.is_folder and not carried.has(name)
        if not trail.is_gone and not will_be_listed { trail.note_sign(now) }
        if change.is_folder { carried.add(name) }
        if holders.get(place) is some(other) { @by_name[other].is_replaced = true }
        holders[place] = name
      }
      :created | :written if holders.get(path) is some(name) => {
        edit trail = @by_name[name]
        if change.was_listed {
          trail.note_sign(now)  // It's still in its subfolder, which has just moved.
        } else if trail.move_id is none {
          trail.written_at = now
        }
      }
      else => {}
    }
  }

  // Once reports have been lost, any rename may be of a file that was on the move.
  were_lost = changes.any(change => change.kind is :events_lost)
  may_be_moving = were_lost or changes.any(change => change.kind is :moved_here)
  for name, edit trail in @by_name {
    if were_lost and trail.place != name { trail.is_untraced = true }
    if trail.is_untraced and may_be_moving { trail.note_sign(now) }
  }
}

// The block whose file has that name, or those whose files are in that subfolder.
fn blocks_at(path: Str, holders: Map<Text, Text>) -> List<Text> {
  if holders.get(path) is some(name) { return [name] }
  if not path.ends_with("/") { return [] }
  holders.filter((place, _) => subfolder_with_slash(place) == path).values()
}

fn Trail.move_to(edit self, place: Str) { (@place, @move_id, @is_replaced) = (place, none, false) }

fn Trail.note_sign(edit self, now: MonotonicTime) {
  if @lost_at is not none { @lost_at = now }
}

// Gives each block a file with its contents: the one with its name, or else the one at its place,
// or else any.
internal fn Trails.find_in(edit self, look: Look, now: MonotonicTime) {
  var spare = look.names_with(Set.of(@by_name.map((_, trail) => copy trail.mark)))
  var found = Map<Text, Text>()
  for name, trail in @by_name {
    if spare[trail.mark].swap_remove(name) { found[name] = name }
  }

  // A file that has been saved over stays its own block's, whatever it now holds.
  for name, trail in @by_name {
    if trail.written_at is not none and trail.place == name and not trail.is_replaced {
      if look.mark_of(name) is some(mark) and edit spare.get(mark) is some(names) {
        _ = names.swap_remove(name)
      }
    }
  }

  earlier = replace(edit @arrivals, Map())
  for mark, names in spare {
    for name in names { @arrivals[(name, mark)] = earlier.get((name, mark)) else now }
  }

  for name, trail in @by_name {
    if not found.has(name) and spare[trail.mark].swap_remove(trail.place) {
      found[name] = trail.place
    }
  }

  for name in @by_name.keys().sorted_by(name => @by_name[name].rank()) {
    edit trail = @by_name[name]
    if (copy found.get(name) else spare[trail.mark].keys().first()) is some(place) {
      _ = spare[trail.mark].swap_remove(place)
      trail.move_to(place)
      (trail.misses, trail.lost_at, trail.is_gone, trail.is_untraced) = (0, none, false, false)
      if place == name { trail.is_standing = false }
    } else {
      trail.misses += 1
      trail.lost_at = trail.lost_at else now
    }
  }
}

// Among blocks that are alike, one that has been missed once is the likeliest to turn up, since a
// rename only hides a file from the listing that's under way. Those missed longest come last.
fn Trail.rank(self) -> (Bool, Int) { (@misses != 1, @misses) }

// Whether a file has moved, gone or been copied since that time. An edit that's over doesn't count.
internal fn Trails.has_any_moved(
  self,
  since: MonotonicTime,
  look: Look,
  meanwhile: [unix.Change],
) -> Bool {
  (holders, changing) = (@holders(), Set.of(meanwhile.map(name_in)))
  @arrivals.any((_, at) => at > since) or @by_name.any((name, trail) => {
    is_edited = trail.place == name and look.mark_of(name) is not none and not holders.has(name)
    is_being_saved = changing.has(name) or is_after(trail.written_at, since)
    is_after(trail.lost_at, since) and (is_being_saved or not is_edited)
  })
}

fn is_after(time: MonotonicTime?, since: MonotonicTime) -> Bool { time is some(at) and at > since }

// The block that each file in the last listing was given to.
fn Trails.holders(self) -> Map<Text, Text> {
  listed = @by_name.filter((_, trail) => trail.lost_at is none)
  Map.of_pairs(listed.map((name, trail) => (copy trail.place, copy name)))
}

// The names that can't be judged yet.
internal data Omissions {
  // The listing's files with these names aren't passed on.
  left_out: Set<Text>,

  // These stand as the last plan had them. They're the names that are left out, apart from those
  // whose blocks are listed under other names.
  standing: Set<Text>,
}

// Leaves out of the last listing the blocks in `missing`, and whatever has changed since that time.
internal fn Trails.let_stand(
  edit self,
  since: MonotonicTime,
  look: Look,
  missing: Set<Text>,
) -> Omissions {
  var holders = @holders()
  just_made = @created.filter((_, at) => at > since).keys()

  // These may be half of a save, under a name that the plan doesn't know the block by.
  var pending =
    just_made.filter(path => not holders.has(path) and @by_name.get(path)?.place != path)
  for (path, _), at in @arrivals {
    // A file that never settles mustn't go on keeping another from its old name. But if one has
    // just been made, this may be only an editor's backup of it.
    is_in_the_way = holders.get(path) is some(name)
      and @by_name[name].is_standing
      and look.mark_of(name) is not none
      and just_made.is_empty()
    if at > since and not is_in_the_way { pending.push(path) }
  }

  for name, trail in @by_name {
    if missing.has(name) or is_after(trail.lost_at, since) { pending.extend([name, trail.place]) }
  }

  // A block whose file is left out needs its old name, which another's may have taken in turn.
  var left_out = Set<Text>()
  while pending.pop() is some(path) {
    if holders.swap_remove(path) is some(name) { pending.push(name) }
    left_out.add(path)
  }

  standing = left_out.difference(Set.of(holders.values()))
  for name, edit trail in @by_name { trail.is_standing = standing.has(name) }
  Omissions { left_out, standing }
}
