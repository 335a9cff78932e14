import file_details
import system { FakeDisk }

with Fs, Disk, FileInfo, FileControl = FakeDisk.new()

test "only files with ordinary names are read, and not those in subfolders" {
  for name in ["b", "a.txt", ".hidden", "c.part", "a.txt~", "old/d"] {
    Fs.files["in/{name}"] = name.bytes
  }

  expect read_folder("in").files == [
    File { name: "a.txt", contents: :bytes("a.txt".bytes) },
    File { name: "b", contents: :bytes("b".bytes) },
  ]
}

test "a link, a huge file and a forbidden one are listed with the reason" {
  Fs.files["secret"] = "x".bytes
  Fs.files["in/forbidden"] = []
  Fs.files["in/image"] = List.filled(max_file_bytes + 1, u8(0))
  file_details.make_symlink("../secret", "in/link")
  Fs.denied = ["in/forbidden"]
  expect read_folder("in").files == [
    File { name: "forbidden", contents: :unreadable("access is denied") },
    File { name: "image", contents: :unreadable("it's too large") },
    File { name: "link", contents: :unreadable("it's a symbolic link, which isn't followed") },
  ]
}

test "a name that looks temporary is listed unread, unless it's a subfolder's" {
  for name in ["sedna2003", "4913", "sedna200~", "sedna2004/a"] { Fs.files["in/{name}"] = [] }
  file_details.make_symlink("sedna2004", "in/sedna2005")
  Fs.denied = ["in/4913"]
  expect read_folder("in") == Listing { files: [], unread: ["4913", "sedna2003", "sedna2005"] }
}

test "a missing folder isn't taken for an empty one" {
  expect read_folder("in") fails io.Error { reason: :missing, .. }
}
