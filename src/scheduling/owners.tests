// Plays generated saves, renames and removals in a folder that knows whose each file is, and checks
// that every block stays with its owner.
import json
import model/blocks { Block }
import model/times { Second }
import ./identity { Submission }
import ./plans { Plan }
import ./replanning { Night, replan }

const night = Night { twilight: 10_000, notice: 0 }

// There are few of each, so that files are often alike.
table Name | path: Str | is_anns: Bool {
  a        | "a"       | false
  b        | "ann/b"   | true
  c        | "ann/c"   | true
  d        | "d"       | false
}

type Star = vega | rigel | deneb
type Contents = good(Star) | empty | cut_short | unreadable

// What happens between two listings of the folder.
data Step { move: Move?, saves: List<(Name, Contents?)>, seconds: u8 }  // None saves a block again.
type Move = remove(Name) | rename(Name, Name) | swap(Name, Name)

// A file has an `id` in the plan once it has been good.
data File { name: Name, contents: Contents, last_good: Star? = none, id: Size? = none }

fn block_for(star: Star) -> Block {
  Block { target: star.name, length: 10, earliest: 0, latest: 9000, priority: 1 }
}

fn File.submission(self) -> Submission {
  Submission {
    name: @name.path,
    digest: if @contents is :unreadable { none } else { "{@contents}" },
    reading: if @contents is :good(star) { :block(block_for(star)) } else { :problem("not yet") },
  }
}

fn named(files: [File], name: Name) -> File? { files.first_where(file => file.name == name) }

// Makes the move, unless README.md says that it can't be followed.
fn after_move(files: [File], move: Move) -> List<File> {
  var after = copy files
  match move {
    :remove(name) => after.retain(file => file.name != name)
    :rename(from, to) => {
      moving = named(files, from) else return after
      if moving.contents is :unreadable { return after }
      if named(files, to) is some(there) {
        // These are no different from a removal, and perhaps a save.
        is_hidden = if moving.contents is :good(star) {
          there.last_good == star
        } else {
          there.id is not none or there.contents == moving.contents or there.contents is :unreadable
        }

        if is_hidden { return after }
      }

      after.retain(file => file.name != from and file.name != to)
      after.push(File { ..moving, name: to })
    }
    :swap(one, other) => {
      (some(x), some(y)) = (named(files, one), named(files, other)) else return after
      if x.contents is not :good(_) or y.contents is not :good(_) { return after }
      if x.contents == y.contents { return after }
      after.retain(file => file.name != one and file.name != other)
      after.extend([File { ..x, name: other }, File { ..y, name: one }])
    }
  }

  after
}

// Whether a rename would leave the folder just as this save does, and README.md says it's taken
// for one. `moved` is the folder after the step's move, and `saved` has the names that it saves.
fn passes_for_a_rename(
  name: Name,
  contents: Contents,
  before: [File],
  moved: [File],
  saved: [Name],
) -> Bool {
  was = named(before, name)
  if contents is :good(star) and was?.last_good == star { return false }
  if was?.contents == contents { return false }
  before.any(other => {
    if other.name == name or other.id is none { return false }
    has_moved = named(moved, other.name) != other
    if other.contents is :unreadable { return has_moved }  // It may hold anything.
    if other.contents != contents { return false }
    if contents is not :good(_) { return has_moved and was?.id is none }
    was_unfinished = was is some(file) and file.contents is not :good(_)
    has_moved or (saved.has(other.name) and not was_unfinished)
  })
}

fn after_step(before: [File], step: Step) -> List<File> {
  moved = if step.move is some(move) { after_move(before, move) } else { copy before }
  saved = step.saves.map(save => save.0)
  var after = copy moved
  for (name, wanted) in step.saves {
    was = named(before, name)
    contents = wanted else :good(was?.last_good else :vega)
    if named(moved, name) != was or passes_for_a_rename(name, contents, before, moved, saved) {
      continue
    }

    after.retain(file => file.name != name)
    after.push(File { name, contents, last_good: was?.last_good, id: was?.id })
  }

  for edit file in after {
    if file.contents is :good(star) { file.last_good = star }
  }

  after.sorted_by(file => Int(file.name))
}

fn play(steps: [Step]) {
  var plan = Plan.empty(night.twilight), now: Second = 0
  var files = List<File>(), removed = List<File>()  // Those whose blocks had started.
  for step in steps {
    now += step.seconds % 8
    before = replace(edit files, after_step(files, step))
    started = plan.entries.filter(entry => entry.starts_before(now)).map(entry => entry.id)
    removed.append(before.filter(file => {
      file.id is some(id) and started.has(id) and not files.any(other => other.id == id)
    }))

    next = replan(plan, files.map(file => file.submission()), night, now)
    for edit file in files {
      found = next.entries.filter(entry => entry.name == file.name.path and not entry.is_withdrawn)
      expect found.size == if file.last_good is none { 0 } else { 1 }
      star = file.last_good else continue
      entry = found[0]
      own = removed.filter(gone => {
        asked = plan.entries.first_where(was => was.id == gone.id)?.block
        gone.name.is_anns == file.name.is_anns and asked == block_for(star)
      })

      if file.id is not none {
        expect entry.id == file.id
      } else if not own.is_empty() {
        // A block that comes back to its folder, as it was when it started, isn't observed again.
        expect own.any(gone => gone.id == entry.id)
        removed.retain(gone => gone.id != entry.id)
      } else {
        expect not plan.entries.any(was => was.id == entry.id)
      }

      if not started.has(entry.id) { expect entry.block == block_for(star) }
      file.id = entry.id
    }

    // The plan has no other blocks, and reading the same folder again changes nothing.
    expect next.entries.size == files.count(file => file.id is not none) + removed.size
    expect replan(next, files.map(file => file.submission()), night, now) == next

    // It's read back as after a restart.
    plan = json.decode_saved<Plan>(json.encode(next))
  }
}

test "every block stays with its own file, however it's saved" (steps: List<Step>) {
  // Most nights would be over before the folder had filled.
  saves: List<(Name, Contents?)> = [
    (:a, :good(:vega)),
    (:b, :good(each(Star.vega, :rigel))),
    (:c, :empty),
  ]
  play([Step { move: none, saves, seconds: 0 }] + steps)
}
