import file_details
import system { FakeDisk }

with Fs, Disk, FileInfo, FileControl = FakeDisk.new()

test "only files with ordinary names are read, and not those in subfolders" {
  for name in ["b", "a.txt", ".hidden", "c.part", "a.txt~", "old/d"] {
    Fs.files["in/{name}"] = name.bytes
  }

  expect read_folder("in").items == [
    Item { name: "a.txt", contents: :bytes("a.txt".bytes) },
    Item { name: "b", contents: :bytes("b".bytes) },
  ]
}

test "a link, a huge file and a forbidden one are listed with the reason" {
  Fs.files["secret"] = "x".bytes
  Fs.files["in/forbidden"] = []
  Fs.files["in/image"] = List.filled(max_file_bytes + 1, u8(0))
  file_details.make_symlink("../secret", "in/link")
  Fs.denied = ["in/forbidden"]
  expect read_folder("in").items == [
    Item { name: "forbidden", contents: :unreadable("access is denied") },
    Item { name: "image", contents: :unreadable("it's too large") },
    Item { name: "link", contents: :unreadable("it's a symbolic link, which isn't followed") },
  ]
}

test "a name that looks temporary is listed unread, unless it's a subfolder's" {
  for name in ["sedna2003", "4913", "sedna200~", "sedna2004/a"] { Fs.files["in/{name}"] = [] }
  file_details.make_symlink("sedna2004", "in/sedna2005")
  Fs.denied = ["in/4913"]
  expect read_folder("in") == Listing { items: [], unread: ["4913", "sedna2003", "sedna2005"] }
}

test "a missing folder isn't taken for an empty one" {
  expect read_folder("in", each(Reach.top_only, with_subfolders)) fails io.Error {
    reason: :missing,
    ..,
  }
}

const with_subfolders = Reach.subfolders("out")

fn make_files(paths: [Str]) {
  for path in paths { Fs.files["in/{path}"] = path.bytes }
}

fn names_in(listed: Listing) -> Text { listed.items.map(item => copy item.name).join(" ") }

test "the files directly inside subfolders are read, in order of path" {
  make_files(["m31", "bob/m31", "ann/m31", "ann/a", "ann.txt", "ann-b/z", "anna", "ann/old/a"])
  listed = read_folder("in", with_subfolders)
  expect names_in(listed) == "ann-b/z ann.txt ann/a ann/m31 anna bob/m31 m31"
  expect listed.items.all(item => item.contents == :bytes(item.name.bytes))
}

test "temporary names in a subfolder aren't read, and nor is a hidden or temporary subfolder" {
  make_files(["ann/.a.swp", "ann/a.part", "ann/4913", "ann/sedna2003/a", ".git/HEAD", "4913/a"])
  listed = read_folder("in", with_subfolders)
  expect names_in(listed) == "" and listed.unread == ["4913/", "ann/4913"]
}

test "no link is followed, to a folder or from a subfolder" {
  make_files(["ann/a"])
  Fs.files["elsewhere/b"] = []
  file_details.make_symlink("../elsewhere", "in/bob")
  file_details.make_symlink("ann", "in/cy")
  file_details.make_symlink("a", "in/ann/link")
  listed = read_folder("in", with_subfolders)
  expect names_in(listed) == "ann/a ann/link bob cy"
  expect listed.items[1..].all(
    item => item.contents == :unreadable("it's a symbolic link, which isn't followed")
  )
}

test "the plan folder is left out, however it's named" {
  make_files(["ann/a", "tonight/plan.txt"])
  file_details.make_symlink("in/tonight", "out")
  plan_folder: Path = if each(true, false) { "out" } else { "in/ann/../tonight/" }
  listed = read_folder("in", :subfolders(plan_folder))
  expect names_in(listed) == "ann/a" and listed.plan_folder == "tonight/"
}

test "a subfolder that can't be listed, or even looked up, is named with the reason" {
  make_files(["ann/a", "bob/b", ".git/HEAD", "forbidden"])
  Fs.denied = ["in/.git", "in/forbidden"]
  if each(true, false) {
    file_details.chmod("in/ann", each(0, 0o311, 0o644))
  } else {
    Fs.denied.push("in/ann")
  }

  listed = read_folder("in", with_subfolders)
  expect names_in(listed) == "ann/ bob/b forbidden"
  expect listed.items[0].contents == :unlisted_subfolder("it can't be listed: access is denied")
}

test "subfolders are found on a disk whose listings don't give kinds" {
  make_files(["ann/a", "b"])
  FileInfo.read_folder.answer_next(:ok(["ann", "b"].map(name => unix.Entry {
    name: name.bytes,
    kind: :unknown,
  })))

  expect names_in(read_folder("in", with_subfolders)) == "ann/a b"
}
