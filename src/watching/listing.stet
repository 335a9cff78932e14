// Reads the submission folder, without knowing what its files mean.
pub module

import io
import ./names

// Far more than any block needs. It keeps a stray image from being loaded at every change.
const max_file_bytes = 1 << 20

pub data File { name: Text, contents: Contents }
pub type Contents = bytes(List<u8>) | unreadable(reason: Text)

// Returns the files in order of name. Other people fill the folder, so links aren't followed.
pub fn read_folder(path: Path) -> List<File> {
  claim before io.Folder.read(_, name, _) { names.should_read(name) }
  claim never uses files except [io.Folder.open_to_read, io.Folder.list_names, io.Folder.read]

  // Each file is returned once, with what was read under its own name.
  claim if succeeds { result.all_distinct(file => file.name) }
  claim if succeeds {
    every file in result {
      names.should_read(file.name)
        and if file.contents is :bytes(bytes) {
          any io.Folder.read(_, name, _) returned read { name == file.name and read == bytes }
        }
    }
  }

  // No name that could be a block's is left out, unless it has gone or is a folder.
  claim if succeeds {
    last io.Folder.list_names returned listed and every name in listed {
      names.is_passed_over(name)
        or result.any(file => file.name == name)
        or any io.Folder.read(_, tried, _) failed e {
          tried == name and e.reason is :missing | :is_folder
        }
    }
  }

  folder = io.Folder.open_to_read(path)
  var found = List<File>()

  // A file that's replaced while the folder is being listed may be listed twice.
  listed = Set.of(folder.list_names())
  for name in listed {
    invariant found.all_distinct(file => file.name),
      every file in found { not _rest.has(file.name) }

    if not names.should_read(name) { continue }
    bytes = folder.read(name, max_file_bytes) catch e {
      if e.reason is :missing | :is_folder { continue }
      found.push(File { name, contents: :unreadable("{e.reason}") })
      continue
    }

    found.push(File { name, contents: :bytes(bytes) })
  }

  found
}
