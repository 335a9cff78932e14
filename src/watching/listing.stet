// Reads the submission folder, without knowing what its files mean.
pub module

import io
import ./names

// Far more than any block needs. It keeps a stray image from being loaded at every change.
const max_file_bytes = 1 << 20

pub data File { name: Text, contents: Contents }
pub type Contents = bytes(List<u8>) | unreadable(reason: Text)

// Returns the files in order of name. Other people fill the folder, so links aren't followed.
pub fn read_folder(path: Path) -> List<File> {
  claim before io.Folder.read(_, name, _) { names.should_read(name) }
  claim never uses files except [io.Folder.open_to_read, io.Folder.list_names, io.Folder.read]

  folder = io.Folder.open_to_read(path)
  var found = List<File>()
  for name in folder.list_names() {
    if not names.should_read(name) { continue }
    bytes = folder.read(name, max_file_bytes) catch e {
      if e.reason is :missing | :is_folder { continue }
      found.push(File { name, contents: :unreadable("{e.reason}") })
      continue
    }

    found.push(File { name, contents: :bytes(bytes) })
  }

  found
}
