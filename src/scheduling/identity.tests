const m31 = Block { target: "M31", length: 10, earliest: 0, latest: 0, priority: 1 }

fn is_valid(contents: Str?) -> Bool { contents?.to_int() is not none }

// Both arguments list files as "name=contents", and only a number is valid. In `before`, "a=1>x"
// held 1 until it was saved as x, and a block that ends in ! has started and been withdrawn. A
// file with no contents couldn't be read. The result has each file's old name, or "new".
fn old_names(before: Str, after: Str) -> Text {
  var entries = List<Entry>(), rejected = List<Rejected>()
  for word in before.words() {
    is_withdrawn = word.ends_with("!")
    (name, history) = word.trim_suffix("!").cut('=')
    (first, later) = (history else "").cut('>')
    if not is_withdrawn and not is_valid(later else first) {
      rejected.push(Rejected {
        name,
        problem: "",
        digest: if is_valid(first) { none } else { history },
      })
    }

    if not is_valid(first) { continue }
    entries.push(Entry {
      id: 0,
      name,
      digest: later else first,
      last_good_digest: later.map(_ => copy first),
      block: m31,
      start: if is_withdrawn { 0 } else { none },
      is_withdrawn,
    })
  }

  submissions = after.words().map(word => {
    (name, digest) = word.cut('=')
    Submission { name, digest, reading: if is_valid(digest) { :block(m31) } else { :problem("") } }
  })

  match_files(entries, rejected, submissions, 1)
    .map(found => if found is some(index) { entries[index].name } else { "new" })
    .join(" ")
}

test "a block survives a rename or an edit, but not both at once" {
  expect old_names("a=1", each("a=1", "b=1", "a=2")) == "a"
  expect old_names("a=1", "b=2") == "new"
}

test "blocks follow their contents when names are swapped, reused or overwritten" {
  expect old_names("a=1 b=2", "a=2 b=1") == "b a"
  expect old_names("a=1", "a=2 b=1") == "new a"
  expect old_names("a=1 b=2", "b=1") == "a"
}

test "a copy is another block" {
  expect old_names("b=1", "a=1 b=1") == "new b"
  expect old_names("a=1 b=1", "b=1 c=1") == "b a"
  expect old_names("a=1 b=1", "c=1 d=1 e=1") == "a b new"
}

test "a withdrawn block is known by its contents and its folder" {
  expect old_names("ann/a=1!", "a=1 ann/b=1 bob/a=1") == "new ann/a new"
  expect old_names("a=1!", "ann/a=1") == "new"
  expect old_names("a=1!", each("a=1", "b=1")) == "a"
  expect old_names("a=1!", "a=2") == "new"
  expect old_names("a=1! b=1", "a=1") == "b"
}

test "a file that can't be read is known by its name alone" {
  expect old_names("a=1", "a b") == "a new"
}

test "an unfinished file that's saved again keeps its block, whatever the others hold" {
  expect old_names("a=1>x b=2", each("a=1 b=x", "a=2 b=x", "a=2 b=3")) == "a b"
  expect old_names("a=1>x b=2>y", "a=y b=x") == "a b"
  expect old_names("a=1>x", each("a=x b=1", "a=2 b=x")) == "a new"
  expect old_names("a=1>x b=1", "a=1") == "a"
  expect old_names("a=1 b=x", "a=x b=1") == "a new"

  // Here a couldn't be read, so its contents were last seen as 1.
  expect old_names("a=1>1 b=2", "a=2 b c=1") == "a b new"
}

test "a valid file keeps its block when it's renamed over an unfinished one" {
  expect old_names(each("a=1 b=x", "a=1 b=2>x"), "b=1") == "a"
  expect old_names(each("a=1 b=2 c=x", "a=1 b=2 c=3>x"), "b=1 c=2") == "a b"
}

test "a file that's saved as its copy is renamed keeps its own block" {
  expect old_names("a=1 b=1", each("a=x c=1", "a=2 c=1")) == "a b"
  expect old_names("a=1 b=1 c=2", "a=x b=2 c=1") == "a c b"
}

test "an unfinished file is followed, but not to a block's file or to one that hasn't changed" {
  expect old_names(each("a=1>x", "a=1>x b=y"), "b=x") == "a"
  expect old_names("a=1>x b=2", "b=x c=2") == "a b"
  expect old_names("a=1>x b=2", "b=x") == "b"
  expect old_names(each("a=1>x b=x", "a=1>x b"), "b=x") == "new"
}

test "a withdrawn block isn't known by unfinished contents" {
  expect old_names("a=1>x!", each("a=x", "b=x")) == "new"
  expect old_names("a=1>x! b=x", "b=1") == "a"
}

test "a file in another subfolder is another block, unless the first has gone" {
  expect old_names("bob/a=1", "a=1 ann/a=1 bob/a=1") == "new new bob/a"
  expect old_names("ann/a=1 bob/a=1", "bob/a=1") == "bob/a"
  expect old_names("ann/a=1", each("a=1", "bob/a=1", "bob/b=1")) == "ann/a"
  expect old_names("ann/a=1", "bob/a=2") == "new"
}

test "files that are alike keep their own blocks when their subfolder is renamed" {
  expect old_names("ann/b=1 ann/a=1", "cy/a=1 cy/b=1") == "ann/a ann/b"
  expect old_names("ann/b=1>x ann/a=2>x", "cy/a=x cy/b=x") == "ann/a ann/b"
  expect old_names("ann/b=1", "cy/a=1 cy/b=1") == "new ann/b"
}

test "a rename inside a subfolder doesn't take the block of a file that's alike in another" {
  expect old_names("bob/a=1 ann/a=1", "ann/b=1 bob/b=1") == "ann/a bob/a"
  expect old_names("ann/a=1 bob/b=1", "bob/a=1") == "bob/b"
  expect old_names("ann/a=1! bob/a=1!", "bob/a=1") == "bob/a"
}
