// Whose block is whose, in the words of NOTES.md. Only claims use these, and they share no code
// with identity.stet, which has to keep them.
pub module

import model/file_names { subfolder_with_slash }
import model/times { Second }
import ./identity { Submission }
import ./plans { Entry, Reason, Rejected, has_started, is_block_of }

// The last plan's lists, and what the folder holds now.
pub spec data Folder { entries: [Entry], rejected: [Rejected], files: [Submission] }

// Whether the file has to be given the block.
pub spec fn Folder.must_keep(self, file: Submission, was: Entry) -> Bool {
  is_untouched(file, was) or @is_save(file, was) or @is_rename(file, was)
}

// Whether the file may be given the block. One that didn't have it already has to be a change to
// the folder, and to hold what the block's own file held. Once that has gone, it's only what the
// block started with, in the folder that it left.
pub spec fn Folder.may_keep(self, file: Submission, was: Entry, as_of: Second) -> Bool {
  is_moved = not was.is_withdrawn and file.digest == was.digest
  is_put_back = has_started(was, as_of)
    and is_valid(file)
    and file.digest == started_with(was)
    and subfolder_with_slash(file.name) == subfolder_with_slash(was.name)
  is_block_of(was, file.name) or (not @has_sat(file) and (is_moved or is_put_back))
}

// The block's name is still there. It can only be parted from that by valid contents that have
// left one name and turned up under another, since that's how a rename looks.
pub spec fn Folder.is_save(self, file: Submission, was: Entry) -> Bool {
  is_restored = is_valid(file) and file.digest == last_good(was)
  is_overwritten = is_valid(file) and any other in @entries {
    other.name != was.name and file.digest == other.digest and @is_disturbed(other)
  }

  is_moved_away = was.last_good_digest is none and any other in @files {
    other.name != file.name
      and is_valid(other)
      and other.digest == was.digest
      and not @has_sat(other)
  }

  is_block_of(was, file.name) and (is_restored or not (is_overwritten or is_moved_away))
}

// The block's name is gone, and its contents are under a new one. Any copies have been left alone.
pub spec fn Folder.is_rename(self, file: Submission, was: Entry) -> Bool {
  not was.is_withdrawn
    and has_contents(file, was)
    and (every other in @files {
      other.name != was.name
        and (other.name == file.name or other.digest != file.digest or @has_sat(other))
    })
    and (every other in @entries {
      not is_block_of(other, file.name)
        and (other.name == was.name or other.digest != was.digest or not @is_disturbed(other))
    })
    and every listed in @rejected { listed.name != file.name }
}

// Whether the file was there at the last replan, with the same name and contents.
pub spec fn Folder.has_sat(self, file: Submission) -> Bool {
  is_stray = not is_valid(file)
    and (every entry in @entries { not is_block_of(entry, file.name) })
    and (any listed in @rejected { listed.name == file.name })
    and every listed in @rejected { listed.name != file.name or listed.digest == file.digest }
  is_stray or any entry in @entries { is_untouched(file, entry) }
}

pub spec fn Folder.is_disturbed(self, was: Entry) -> Bool {
  not was.is_withdrawn and every file in @files { not is_untouched(file, was) }
}

// A file that can't be read is known by its name alone.
pub spec fn is_untouched(file: Submission, was: Entry) -> Bool {
  is_still_unreadable =
    file.digest is none and not is_valid(file) and was.last_good_digest is not none
  is_block_of(was, file.name) and (has_contents(file, was) or is_still_unreadable)
}

pub spec fn has_contents(file: Submission, was: Entry) -> Bool {
  file.digest == was.digest and is_valid(file) == (was.last_good_digest is none)
}

pub spec fn is_valid(file: Submission) -> Bool { file.reading is :block(_) }

pub spec fn last_good(was: Entry) -> Text { was.last_good_digest else was.digest }

pub spec fn started_with(was: Entry) -> Text { was.started_digest else last_good(was) }

// A block starts with its file's last good version, and nothing that comes later changes that.
pub spec fn Folder.remembers_starts(self, after: [Entry], as_of: Second) -> Bool {
  (every was in @entries {
    every now in after {
      if now.id == was.id and has_started(was, as_of) { started_with(now) == started_with(was) }
    }
  })
    and every now in after {
      now.started_digest is none or any was in @entries {
        was.id == now.id and (has_started(was, as_of) or now.started_digest == was.started_digest)
      }
    }
}

// A withdrawn block keeps the name that its file last had, and so its folder.
pub spec fn Folder.remembers_folders(self, after: [Entry]) -> Bool {
  every was in @entries {
    every now in after {
      if now.id == was.id and now.is_withdrawn { now.name == was.name }
    }
  }
}

// What a listing of a folder is like.
pub spec fn is_listing(files: [Submission]) -> Bool {
  files.all_distinct(file => file.name)
    and every file in files { file.digest is not none or not is_valid(file) }
}

// No name is both read and unread.
pub spec fn are_apart(files: [Submission], unread: [Text]) -> Bool {
  every file in files { not unread.has(file.name) }
}

// In the next plan, every file has the block that it must, and no block that it mayn't.
pub spec fn Folder.keeps_owners(self, after: [Entry], as_of: Second) -> Bool {
  (every was in @entries {
    every file in @files {
      if @must_keep(file, was) {
        any now in after { now.id == was.id and is_block_of(now, file.name) }
      }
    }
  })
    and every was in @entries {
      every now in after {
        if now.id == was.id and not now.is_withdrawn {
          any file in @files {
            file.name == now.name
              and @may_keep(file, was, as_of)
              and (is_valid(file) or last_good(now) == last_good(was))
          }
        }
      }
    }
}

// A block is only made or changed by its own file, while that's valid.
pub spec fn Folder.invents_no_block(self, after: [Entry]) -> Bool {
  every now in after {
    (any was in @entries { was.id == now.id and was.block == now.block }) or any file in @files {
      is_block_of(now, file.name) and file.reading == :block(now.block)
    }
  }
}

// The lists record every file as it is, so the next replan can tell which have changed.
pub spec fn Folder.is_recorded(self) -> Bool {
  every file in @files { @has_sat(file) }
}

// Whether `after` has the files of `before`, in any order, with `from` now called `to`.
pub spec fn is_renaming(before: [Submission], after: [Submission], from: Text, to: Text) -> Bool {
  (every file in before {
    file.name != to and (file.name != from or file.digest is not none)
  })
    and (every file in before {
      after.has(Submission { ..file, name: new_name(file.name, from, to) })
    })
    and every file in after {
      any was in before {
        file == Submission { ..was, name: new_name(was.name, from, to) }
      }
    }
}

pub spec fn new_name(name: Text, from: Text, to: Text) -> Text {
  if name == from { to } else { name }
}

// The same blocks with the same starts, where the one in `from` is now in `to`.
pub spec fn differ_by_rename(before: [Entry], after: [Entry], from: Text, to: Text) -> Bool {
  after.size == before.size and every i in 0..before.size {
    after[i] == Entry { ..before[i], name: after[i].name, reason: after[i].reason }
      and after[i].name == (if is_block_of(before[i], from) { to } else { before[i].name })
      and is_same_reason(after[i].reason, before[i].reason)
  }
}

// Apart from the name of the file that a block gave way to.
pub spec fn is_same_reason(a: Reason, b: Reason) -> Bool {
  a == b or (a is :gave_way_to(_) and b is :gave_way_to(_))
}
