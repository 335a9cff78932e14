const m31 = Block { target: "M31", length: 10, earliest: 0, latest: 0, priority: 1 }

// Both arguments list files as "name=contents". An entry that ends in ! has been withdrawn, and
// a file with no contents couldn't be read. The result has each file's old name, or "new".
fn old_names(before: Str, after: Str) -> Text {
  entries = before.words().map(word => {
    (name, digest) = word.trim_suffix("!").cut('=')
    Entry { id: 0, name, digest: digest else "", block: m31, is_withdrawn: word.ends_with("!") }
  })

  submissions = after.words().map(word => {
    (name, digest) = word.cut('=')
    Submission { name, digest, reading: :block(m31) }
  })

  match_files(entries, submissions)
    .map(found => if found is some(index) { entries[index].name } else { "new" })
    .join(" ")
}

test "a block survives a rename or an edit, but not both at once" {
  expect old_names("a=1", each("a=1", "b=1", "a=2")) == "a"
  expect old_names("a=1", "b=2") == "new"
}

test "blocks follow their contents when names are swapped, reused or overwritten" {
  expect old_names("a=1 b=2", "a=2 b=1") == "b a"
  expect old_names("a=1", "a=2 b=1") == "new a"
  expect old_names("a=1 b=2", "b=1") == "a"
}

test "a copy is another block" {
  expect old_names("b=1", "a=1 b=1") == "new b"
  expect old_names("a=1 b=1", "b=1 c=1") == "b a"
  expect old_names("a=1 b=1", "c=1 d=1 e=1") == "a b new"
}

test "a withdrawn block is known by its contents alone" {
  expect old_names("a=1!", each("a=1", "b=1")) == "a"
  expect old_names("a=1!", "a=2") == "new"
  expect old_names("a=1! b=1", "a=1") == "b"
}

test "a file that can't be read is known by its name alone" {
  expect old_names("a=1", "a b") == "a new"
}
