// Follows the blocks' files from one listing to the next, by their contents and by the renames that
// Linux reports. In a folder that never rests, that tells which files can't be judged yet.
import unix
import model/file_names { own_name, subfolder_with_slash }
import ./looks { Look, Mark }
import ./reports { Renames, is_departure, name_in }

internal type Trails {
  // By the name that the block has in the plan.
  by_name: Map<Text, Trail> = Map(),

  // When each file that has a block's contents, and not its name, was first listed with them.
  arrivals: Map<(Text, Mark), MonotonicTime> = Map(),

  // When each new file was reported.
  created: Map<Text, MonotonicTime> = Map(),
}

data Trail {
  mark: Mark,
  place: Place,
  misses: Misses? = none,             // None unless the last listing lacked the file.
  written_at: MonotonicTime? = none,  // When a save was last reported, if it hasn't moved since.

  // Reports were lost while it was on the move, so `place` may be wrong until a listing finds it.
  is_untraced: Bool = false,

  // Its block stands as the last plan had it, until a listing finds it under the block's name. Only
  // such a trail is kept from one replan to the next.
  is_standing: Bool = false,
}

// The last name that a file is known to have had, and what has been reported of that name since.
// Any of those can hold together, and a listing that finds the file clears them all.
data Place {
  name: Text,
  is_gone: Bool = false,      // The last report of the name was that its file had left.
  move_id: Int? = none,       // The file left in this rename, whose new name hasn't been reported.
  is_replaced: Bool = false,  // Another block's file has been renamed to this name.
}

// How many listings in a row haven't had a file, and when there was last any sign of it.
data Misses { count: Int, last_sign_at: MonotonicTime }

fn Trail.note_sign(edit self, now: MonotonicTime) {
  if edit @misses is some(misses) { misses.last_sign_at = now }
}

fn Trail.note_miss(edit self, now: MonotonicTime) {
  @misses = Misses { count: @miss_count() + 1, last_sign_at: @misses?.last_sign_at else now }
}

fn Trail.miss_count(self) -> Int { @misses?.count else 0 }

fn Trail.was_lost_after(self, since: MonotonicTime) -> Bool {
  @misses is some(misses) and misses.last_sign_at > since
}

// Among blocks that are alike, one that has been missed once is the likeliest to turn up, since a
// rename only hides a file from the listing that's under way. Those missed longest come last.
fn Trail.rank(self) -> (Bool, Int) { (@miss_count() != 1, @miss_count()) }

internal fn Trails.new() -> Trails { Trails {} }

// `expected` has the digest of each block's file. One that's always being renamed may never be
// listed, so what's known of its place is kept.
internal fn Trails.begin(edit self, expected: Map<Text, Text>) {
  earlier = replace(edit self, Trails {})
  for name, digest in expected {
    mark = Mark.digest(digest)
    @by_name[name] = match earlier.by_name.get(name) {
      some(was) if was.is_standing => Trail { ..was, mark, misses: none }
      else => Trail { mark, place: Place { name } }
    }
  }
}

// What's kept track of while one batch of reports is followed.
data Batch {
  now: MonotonicTime,
  block_at: Map<Text, Text> = Map(),  // The block whose file is at each place.
  renames: Renames = Renames(),
  carried: Set<Text> = Set(),  // The blocks whose subfolders have moved.
}

// The block whose file has that name, or those whose files are in that subfolder.
fn Batch.blocks_in(self, path: Str) -> List<Text> {
  if @block_at.get(path) is some(name) { return [name] }
  if not path.ends_with("/") { return [] }
  @block_at.filter((place, _) => subfolder_with_slash(place) == path).values()
}

internal fn Trails.follow(edit self, changes: [unix.Change], now: MonotonicTime) {
  var batch = Batch { now }
  for name, trail in @by_name {
    if not trail.place.is_replaced { batch.block_at[trail.place.name] = name }
    if trail.place.move_id is some(id) { batch.renames.begin(id, name) }
  }

  for change in changes {
    path = name_in(change)
    if batch.block_at.get(path) is some(name) {
      @by_name[name].place.is_gone = is_departure(change.kind)
    }

    match change.kind {
      :moved_away => @follow_move_away(change, path, edit batch)
      :moved_here => @follow_move_here(change, path, edit batch)
      :created | :written => @follow_write(change, path, batch)
      else => {}
    }
  }

  @allow_for_lost_reports(changes, now)
}

fn Trails.follow_move_away(edit self, change: unix.Change, path: Str, edit batch: Batch) {
  for name in batch.blocks_in(path) {
    edit trail = @by_name[name]
    (trail.place.move_id, trail.written_at) = (change.move_id, none)
    batch.renames.begin(change.move_id, name)
  }
}

fn Trails.follow_move_here(edit self, change: unix.Change, path: Str, edit batch: Batch) {
  for name in batch.renames.end(change.move_id) {
    edit trail = @by_name[name]
    _ = batch.block_at.swap_remove(trail.place.name)
    place = if change.is_folder { path + own_name(trail.place.name) } else { copy path }

    // Moving a subfolder doesn't bring back a file that had left it.
    trail.place = Place { name: place, is_gone: change.is_folder and trail.place.is_gone }

    // The watch lists a subfolder that has moved, unless it has moved again by then.
    will_be_listed = change.is_folder and not batch.carried.has(name)
    if not trail.place.is_gone and not will_be_listed { trail.note_sign(batch.now) }
    if change.is_folder { batch.carried.add(name) }
    if batch.block_at.get(place) is some(other) { @by_name[other].place.is_replaced = true }
    batch.block_at[place] = name
  }
}

fn Trails.follow_write(edit self, change: unix.Change, path: Str, batch: Batch) {
  if change.kind is :created and not change.was_listed { @created[path] = batch.now }
  name = batch.block_at.get(path) else return
  edit trail = @by_name[name]
  if change.was_listed {
    trail.note_sign(batch.now)  // It's still in its subfolder, which has just moved.
  } else if trail.place.move_id is none {
    trail.written_at = batch.now
  }
}

// Once reports have been lost, any rename may be of a file that was on the move.
fn Trails.allow_for_lost_reports(edit self, changes: [unix.Change], now: MonotonicTime) {
  were_lost = changes.any(change => change.kind is :events_lost)
  may_be_moving = were_lost or changes.any(change => change.kind is :moved_here)
  for name, edit trail in @by_name {
    if were_lost and trail.place.name != name { trail.is_untraced = true }
    if trail.is_untraced and may_be_moving { trail.note_sign(now) }
  }
}

// Gives each block a file with its contents: the one with its name, or else the one at its place,
// or else any.
internal fn Trails.find_in(edit self, look: Look, now: MonotonicTime) {
  var spare = look.names_with(Set.of(@by_name.map((_, trail) => copy trail.mark)))
  var found = Map<Text, Text>()
  for name, trail in @by_name {
    if spare[trail.mark].swap_remove(name) { found[name] = name }
  }

  // A file that has been saved over stays its own block's, whatever it now holds.
  for name, trail in @by_name {
    if trail.written_at is not none and trail.place.name == name and not trail.place.is_replaced {
      if look.mark_of(name) is some(mark) and edit spare.get(mark) is some(names) {
        _ = names.swap_remove(name)
      }
    }
  }

  earlier = replace(edit @arrivals, Map())
  for mark, names in spare {
    for name in names { @arrivals[(name, mark)] = earlier.get((name, mark)) else now }
  }

  for name, trail in @by_name {
    if not found.has(name) and spare[trail.mark].swap_remove(trail.place.name) {
      found[name] = trail.place.name
    }
  }

  for name in @by_name.keys().sorted_by(name => @by_name[name].rank()) {
    edit trail = @by_name[name]
    if (copy found.get(name) else spare[trail.mark].keys().first()) is some(place) {
      _ = spare[trail.mark].swap_remove(place)
      (trail.place, trail.misses, trail.is_untraced) = (Place { name: place }, none, false)
      if place == name { trail.is_standing = false }
    } else {
      trail.note_miss(now)
    }
  }
}

// Whether a file has moved, gone or been copied since that time. An edit that's over doesn't count.
internal fn Trails.has_any_moved(
  self,
  since: MonotonicTime,
  look: Look,
  meanwhile: [unix.Change],
) -> Bool {
  (holders, changing) = (@holders(), Set.of(meanwhile.map(name_in)))
  @arrivals.any((_, at) => at > since) or @by_name.any((name, trail) => {
    is_edited =
      trail.place.name == name and look.mark_of(name) is not none and not holders.has(name)
    is_being_saved = changing.has(name) or (trail.written_at is some(at) and at > since)
    trail.was_lost_after(since) and (is_being_saved or not is_edited)
  })
}

// The block that each file in the last listing was given to.
fn Trails.holders(self) -> Map<Text, Text> {
  listed = @by_name.filter((_, trail) => trail.misses is none)
  Map.of_pairs(listed.map((name, trail) => (copy trail.place.name, copy name)))
}

// The names that can't be judged yet.
internal data Omissions {
  // The listing's files with these names aren't passed on.
  left_out: Set<Text>,

  // These stand as the last plan had them. They're the names that are left out, apart from those
  // whose blocks are listed under other names.
  standing: Set<Text>,
}

// Leaves out of the last listing the blocks in `missing`, and whatever has changed since that time.
internal fn Trails.let_stand(
  edit self,
  since: MonotonicTime,
  look: Look,
  missing: Set<Text>,
) -> Omissions {
  var holders = @holders()
  just_made = @created.filter((_, at) => at > since).keys()

  // These may be half of a save, under a name that the plan doesn't know the block by.
  var pending =
    just_made.filter(path => not holders.has(path) and @by_name.get(path)?.place.name != path)
  for (path, _), at in @arrivals {
    // A file that never settles mustn't go on keeping another from its old name. But if one has
    // just been made, this may be only an editor's backup of it.
    is_in_the_way = holders.get(path) is some(name)
      and @by_name[name].is_standing
      and look.mark_of(name) is not none
      and just_made.is_empty()
    if at > since and not is_in_the_way { pending.push(path) }
  }

  for name, trail in @by_name {
    if missing.has(name) or trail.was_lost_after(since) { pending.extend([name, trail.place.name]) }
  }

  // A block whose file is left out needs its old name, which another's may have taken in turn.
  var left_out = Set<Text>()
  while pending.pop() is some(path) {
    if holders.swap_remove(path) is some(name) { pending.push(name) }
    left_out.add(path)
  }

  standing = left_out.difference(Set.of(holders.values()))
  for name, edit trail in @by_name { trail.is_standing = standing.has(name) }
  Omissions { left_out, standing }
}
