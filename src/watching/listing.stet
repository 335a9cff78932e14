// Reads the submission folder, without knowing what its files mean.
pub module

import codec
import io
import sha256
import unix
import ./names

// Far more than any block needs. It keeps a stray image from being loaded at every change.
const max_file_bytes = 1 << 20

// A file, or a subfolder that can't be listed.
pub data Item { name: Text, contents: Contents }
pub type Contents = bytes(List<u8>) | unreadable(reason: Text) | unlisted_subfolder(reason: Text)

// What a file's contents are known by. The plan and the looks both have to use this, since Trails
// finds a block's file by searching a look for the plan's digest.
pub fn digest(bytes: [u8]) -> Text { codec.hex(sha256.sha256(bytes)) }

// `unread` has the files and subfolders whose names look temporary. Both lists are in order of
// name, where a subfolder's is like "ann/".
pub data Listing {
  items: List<Item>,
  unread: List<Text>,
  plan_folder: Text? = none,  // The subfolder that was left out for being that, as in "tonight/".
  standing_files: Set<Text> = Set(),  // They're left out for being on the move, and haven't gone.
}

// Whether the files directly inside each subfolder are submissions too.
pub type Reach = top_only | subfolders(plan_folder: Path)

pub fn Listing.names(self) -> Set<Text> { Set.of(@items.map(item => copy item.name) + @unread) }

// All that stands as the last plan had it: the files that are on the move, and the subfolders that
// can't be listed.
pub fn Listing.standing(self) -> Set<Text> {
  unlisted = @items.filter(item => item.contents is :unlisted_subfolder(_))
  @standing_files.union(Set.of(unlisted.map(item => copy item.name)))
}

pub spec fn Listing.has_no_repeats(self) -> Bool {
  @items.all_distinct(item => item.name) and every item in @items { not @unread.has(item.name) }
}

spec fn is_file(stat: io.Stat?) -> Bool { stat is some(known) and known.kind is not :folder }

// Other people fill the folder, so links aren't followed.
pub fn read_folder(path: Path, reach: Reach = :top_only) -> Listing {
  claim before io.Folder.read(_, name, _) { names.should_read(name) }
  claim before io.Folder.list_names(_, below) { below == "" or names.should_read("{below}/") }
  claim never uses files except [
    io.Folder.open_to_read,
    io.Folder.list_names,
    io.Folder.read,
    io.Folder.stat,
    io.stat,
    FileInfo.read_folder,
  ]

  // Unless subfolders are asked for, only names from the top's own listing are read or returned.
  claim before io.Folder.read(_, name, _) {
    if reach is :top_only {
      last io.Folder.list_names(_, below) returned top and below == "" and top.has(name)
    }
  }

  claim if succeeds and reach is :top_only {
    last io.Folder.list_names(_, below) returned top
      and below == ""
      and every item in result.items { top.has(item.name) }
  }

  // Each file is returned once, with what was read under its own name.
  claim if succeeds { result.has_no_repeats() }
  claim if succeeds {
    every item in result.items {
      names.should_read(item.name)
        and if item.contents is :bytes(bytes) {
          any io.Folder.read(_, name, _) returned read { name == item.name and read == bytes }
        }
    }
  }

  claim if succeeds {
    every name in result.unread { names.treatment(name) is :only_list }
  }

  // No name that could be a block's is left out, unless it has gone or is a folder.
  claim if succeeds {
    last survey returned listed and every name in listed.names {
      names.is_passed_over(name)
        or result.items.any(item => item.name == name)
        or result.unread.has(name)
        or (any io.Folder.stat(_, tried) returned stat { tried == name and not is_file(stat) })
        or any io.Folder.read(_, tried, _) failed e {
          tried == name and e.reason is :missing | :is_folder
        }
    }
  }

  folder = io.Folder.open_to_read(path)
  var found = List<Item>(), unread = List<Text>()

  // A file that's replaced while the folder is being listed may be listed twice.
  surveyed = survey(folder, reach)
  listed = Set.of(surveyed.names)
  for name in listed {
    invariant every done in listed {
      _rest.has(done)
        or names.is_passed_over(done)
        or found.any(item => item.name == done)
        or unread.has(done)
        or (any io.Folder.stat(_, tried) returned stat { tried == done and not is_file(stat) })
        or any io.Folder.read(_, tried, _) failed e {
          tried == done and e.reason is :missing | :is_folder
        }
    }

    invariant found.all_distinct(item => item.name),
      every item in found { not _rest.has(item.name) }

    match names.treatment(name) {
      :pass_over => {}
      :only_list if name.ends_with("/") => unread.push(name)
      :only_list => {
        stat = folder.stat(name) catch _ {
          unread.push(name)  // It's there, though there's no telling what it is.
          continue
        }

        if stat is some(known) and known.kind is not :folder { unread.push(name) }
      }
      :read if surveyed.unlisted.get(name) is some(reason) =>
        found.push(Item { name, contents: :unlisted_subfolder("it can't be listed: {reason}") })
      :read => {
        bytes = folder.read(name, max_file_bytes) catch e {
          if e.reason is :missing | :is_folder { continue }
          found.push(Item { name, contents: :unreadable("{e.reason}") })
          continue
        }

        found.push(Item { name, contents: :bytes(bytes) })
      }
    }
  }

  Listing { items: found, unread, plan_folder: surveyed.plan_folder }
}

// The names that may be submissions, in order. They include those in `unlisted`, which says why
// each of those subfolders can't be listed.
data Survey { names: List<Text> = [], unlisted: Map<Text, Text> = Map(), plan_folder: Text? = none }

fn survey(folder: io.Folder, reach: Reach) -> Survey {
  claim if succeeds and reach is :top_only {
    last io.Folder.list_names(_, below) returned listed and below == "" and result.names == listed
  }

  // No name is left out, at the top or in a subfolder that was listed.
  claim if succeeds and reach is :subfolders(_) {
    last FileInfo.read_folder returned :ok(entries)
      and every entry in entries { entry.kind is :folder or result.names.has(entry.text()) }
  }

  claim if succeeds and reach is :subfolders(_) {
    every io.Folder.list_names(_, below) returned listed {
      every name in listed { result.names.has("{below}/" + name) }
    }
  }

  :subfolders(plan_path) = reach else return Survey { names: folder.list_names() }

  // An entry gives its kind even if it can't be looked up, as when a subfolder's mount has failed.
  entries = match FileInfo.read_folder(folder.handle) {
    :ok(all) => all
    :failed(reason) => fail folder.error("", reason)
  }

  // No plan can be saved while this fails.
  plan_folder = io.stat(plan_path) catch _ { none }

  var found = Survey {}
  for entry in entries {
    if entry.kind is not :folder { found.names.push(entry.text()) }
    if entry.kind is :folder | :unknown { found.add_subfolder(folder, entry.text(), plan_folder) }
  }

  found.names.sort()
  found
}

fn Survey.add_subfolder(edit self, top: io.Folder, name: Str, plan_folder: io.Stat?) {
  prefix = "{name}/"
  if names.treatment(prefix) is :pass_over { return }

  {
    stat = top.stat(name) else return
    if plan_folder is some(plans) and plans.is_same_file(stat) {
      @plan_folder = prefix
    } else if stat.kind is :folder and not names.should_read(prefix) {
      @names.push(prefix)
    } else if stat.kind is :folder {
      // Without the right to search it, any lookup fails, and its names alone are of no use.
      _ = top.stat("{name}/.any")
      for inside in top.list_names(name) { @names.push(prefix + inside) }
    }
  } catch e {
    if e.reason is :missing | :not_folder | :link { return }  // It has just gone, or been replaced.
    @names.push(prefix)
    @unlisted[prefix] = "{e.reason}"
  }
}
