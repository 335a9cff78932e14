// Tonight's plan, and the rules that every plan keeps. The scheduler only proposes a Draft, and
// `Plan.followed_by` is the one way to turn that into a Plan.
pub module

import json { Json }
import model/blocks { Block }
import model/closures { ClosedTime, Closure, Dome }
import model/times { Second }
import ./identity { Submission }

// A block, followed through renames and edits.
pub data Entry {
  id: Size,  // Blocks are numbered in the order that they arrive.
  name: Text,
  digest: Text,                    // Of the file's contents when they were last read.
  last_good_digest: Text? = none,  // Only while the file is invalid or can't be read.
  started_digest: Text? = none,    // Only once it has started, and then had other valid contents.
  block: Block,
  start: Second? = none,  // None if it's unscheduled.
  reason: Reason = :submitted,
  is_withdrawn: Bool = false,  // Only a block that has started stays after its file is gone.
}

// Why a block has the start that it has, or has none.
pub type Reason =
  | submitted
  | edited
  | twilight_changed
  | room_opened
  | gave_way_to(name: Text)
  | no_room
  | window_closed
  | too_near_twilight
  | dome_closed(lost_start: Second?)  // None if it had no place that a closure now covers.

// A file that couldn't be taken as a block. It has a digest if it was read and has no entry.
pub data Rejected { name: Text, problem: Text, digest: Text? = none }

pub data Draft {
  twilight: Second,
  as_of: Second,
  entries: List<Entry>,
  rejected: List<Rejected> = [],
  dome: Dome = Dome {},
}

// The blocks that start before `as_of` have started.
pub type Plan {
  pub readonly twilight: Second,
  pub readonly as_of: Second,
  pub readonly entries: List<Entry>,
  pub readonly rejected: List<Rejected>,
  pub readonly dome: Dome = Dome {},
}
  // Each block starts within its own window, and ends before twilight.
  claim every entry in @entries {
    if entry.start is some(start) {
      entry.block.earliest <= start <= entry.block.latest and start + entry.block.length < @twilight
    }
  }

  // No two blocks overlap.
  // allow(slow-guard): Only our own plan is read, once, and it has a single night's blocks.
  claim every i in 0..@entries.size {
    every j in 0..i {
      if @entries[i].start is some(a) and @entries[j].start is some(b) {
        a + @entries[i].block.length <= b or b + @entries[j].block.length <= a
      }
    }
  }

  // No block is listed twice, and no file has two blocks.
  // allow(slow-guard): As above.
  claim has_no_repeats(@entries)

  // No block that has yet to start would run during a closure.
  // allow(slow-guard): As above.
  claim every entry in @entries {
    every closure in @dome.closures {
      if entry.start is some(start) and start >= @as_of {
        start + entry.block.length <= closure.from or (closure.until is some(end) and end <= start)
      }
    }
  }

// Reading a saved plan tests those claims.
pub Plan is Json { is_saved = true }

pub type BrokenRule =
  | outside_limits
  | overlap
  | during_closure
  | past_changed
  | listed_twice
  | file_mismatch

pub fn Plan.empty(twilight: Second) -> Plan {
  Plan { twilight, as_of: 0, entries: [], rejected: [] }
}

// The digests of the blocks' files, by name.
pub fn Plan.file_digests(self) -> Map<Text, Text> {
  present = @entries.filter(entry => not entry.is_withdrawn)
  Map.of(present, entry => (copy entry.name, copy entry.digest))
}

pub fn Entry.starts_before(self, moment: Second) -> Bool {
  @start is some(start) and start < moment
}

// How much of the block the dome is closed for. That's only ever some of one that has started.
pub fn Entry.seconds_closed(self, closed: ClosedTime) -> Int {
  start = @start else return 0
  closed.seconds_within(start, start + @block.length)
}

// The digest of the last valid contents that the block's file had.
pub fn Entry.good_digest(self) -> Text { @last_good_digest else @digest }

// The digest of the contents that the block started with. Plans didn't always record those, and
// then the last valid ones stand in.
pub fn Entry.digest_at_start(self) -> Text { @started_digest else @good_digest() }

// `files` is what the folder holds now.
pub fn Plan.followed_by(self, draft: Draft, files: [Submission]) -> Plan fails BrokenRule {
  claim if succeeds {
    result.entries == draft.entries and result.rejected == draft.rejected
  }

  claim if succeeds {
    result.twilight == draft.twilight and result.as_of == draft.as_of and result.dome == draft.dome
  }

  claim if succeeds { keeps_the_past(self, result) }
  claim if succeeds {
    lists_the_folder(result.entries, result.rejected, files, result.as_of)
  }

  Draft { twilight, as_of, entries, rejected, dome } = draft
  if not entries.all(entry => is_within_limits(entry, twilight)) { fail BrokenRule.outside_limits }
  if has_overlap(entries) { fail BrokenRule.overlap }
  if not entries.all(entry => entry.starts_before(as_of) or is_clear_of(entry, dome.closures)) {
    fail BrokenRule.during_closure
  }

  if as_of < @as_of
      or not has_every_started(entries, @entries, as_of)
      or not has_every_started(@entries, entries, as_of) {
    fail BrokenRule.past_changed
  }

  if has_repeat(entries) { fail BrokenRule.listed_twice }
  if not agrees_with(draft, files) { fail BrokenRule.file_mismatch }

  Plan { twilight, as_of, entries, rejected, dome }
}

// Time doesn't run backward, a block that has started keeps its start and all that it asked for,
// and no other block is given a start that has already gone by.
pub spec fn keeps_the_past(before: Plan, after: Plan) -> Bool {
  before.as_of <= after.as_of
    and (every was in before.entries {
      if was.start is some(start) and start < after.as_of {
        any now in after.entries {
          now.id == was.id and now.start == start and now.block == was.block
        }
      }
    })
    and every now in after.entries {
      if now.start is some(start) and start < after.as_of {
        any was in before.entries { was.id == now.id and was.start == start }
      }
    }
}

// Each valid file has a block, which is what the file asks for unless it has started. Each other
// file is listed as not taken. A block with no file is marked as withdrawn, and has started.
pub spec fn lists_the_folder(
  entries: [Entry],
  rejected: [Rejected],
  files: [Submission],
  as_of: Second,
) -> Bool {
  (every file in files {
    if file.reading is :block(block) {
      any entry in entries {
        is_block_of(entry, file.name) and (entry.block == block or has_started(entry, as_of))
      }
    } else {
      any listed in rejected { listed.name == file.name }
    }
  })
    and every entry in entries {
      if entry.is_withdrawn {
        has_started(entry, as_of)
      } else {
        any file in files { file.name == entry.name }
      }
    }
}

// Entries are in order of arrival, so their ids rise.
pub spec fn has_no_repeats(entries: [Entry]) -> Bool {
  every i in 0..entries.size {
    every j in 0..i {
      entries[j].id < entries[i].id
        and (entries[i].is_withdrawn or not is_block_of(entries[j], entries[i].name))
    }
  }
}

pub spec fn is_block_of(entry: Entry, name: Text) -> Bool {
  entry.name == name and not entry.is_withdrawn
}

pub spec fn has_started(entry: Entry, as_of: Second) -> Bool {
  entry.start is some(start) and start < as_of
}

fn is_within_limits(entry: Entry, twilight: Second) -> Bool {
  start = entry.start else return true
  entry.block.earliest <= start <= entry.block.latest and start + entry.block.length < twilight
}

fn is_clear_of(entry: Entry, all: [Closure]) -> Bool {
  start = entry.start else return true
  all.all(
    one => start + entry.block.length <= one.from or (one.until is some(end) and end <= start)
  )
}

fn has_overlap(entries: [Entry]) -> Bool {
  claim result or every i in 0..entries.size {
    every j in 0..i {
      if entries[i].start is some(a) and entries[j].start is some(b) {
        a + entries[i].block.length <= b or b + entries[j].block.length <= a
      }
    }
  }

  for i, entry in entries {
    start = entry.start else continue
    end = start + entry.block.length
    if entries[..i].any(
      other => other.start is some(at) and at < end and start < at + other.block.length
    ) {
      return true
    }
  }

  false
}

// Whether `entries` has each of `others` that has started, unchanged.
fn has_every_started(entries: [Entry], others: [Entry], as_of: Second) -> Bool {
  others.all(
    other => not other.starts_before(as_of) or entries.any(entry => {
      entry.id == other.id and entry.start == other.start and entry.block == other.block
    })
  )
}

fn has_repeat(entries: [Entry]) -> Bool {
  claim result or has_no_repeats(entries)

  var names = Set<Text>()
  for i, entry in entries {
    if i > 0 and entry.id <= entries[i - 1].id { return true }
    if entry.is_withdrawn { continue }
    if names.has(entry.name) { return true }
    names.add(entry.name)
  }

  false
}

fn agrees_with(draft: Draft, files: [Submission]) -> Bool {
  claim if result {
    lists_the_folder(draft.entries, draft.rejected, files, draft.as_of)
  }

  present = Map.of(
    draft.entries.filter(entry => not entry.is_withdrawn),
    entry => (copy entry.name, copy entry),
  )
  not_taken = Set.of(draft.rejected.map(file => copy file.name))
  names = Set.of(files.map(file => copy file.name))
  has_every_file = files.all(file => match file.reading {
    :block(block) => present.get(file.name) is some(entry)
      and (entry.block == block or entry.starts_before(draft.as_of))
    :problem(_) => not_taken.has(file.name)
  })

  has_every_file and draft.entries.all(entry => {
    if entry.is_withdrawn { entry.starts_before(draft.as_of) } else { names.has(entry.name) }
  })
}
