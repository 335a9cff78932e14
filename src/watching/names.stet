// Which files are read.
pub module

import system
import model/file_names { subfolder_without_slash, own_name }

// The files that aren't read or mentioned. A path like "ann/" is a subfolder itself.
pub spec fn is_passed_over(path: Str) -> Bool {
  is_hidden(own_name(path))
    or is_hidden(subfolder_without_slash(path))
    or (looks_temporary(subfolder_without_slash(path)) and own_name(path) != "")
}

// Whether any of the three rules applies to the file's name, or to its subfolder's.
pub spec fn is_ruled_out(path: Str) -> Bool {
  any name in [subfolder_without_slash(path), own_name(path)] {
    is_hidden(name) or looks_temporary(name)
  }
}

// In the words that README.md gives to astronomers.
spec fn is_hidden(name: Str) -> Bool {
  lower = name.lower_ascii()
  (any prefix in [".", "#", "~", "tmp."] { lower.starts_with(prefix) })
    or lower.contains(".tmp.")
    or (any suffix in [".part", ".partial", ".filepart", ".crdownload"] { lower.ends_with(suffix) })
    or (any suffix in [".tmp", ".temp", ".bak", ".swp", ".swo", "~", "___"] {
      lower.ends_with(suffix)
    })
    or (any suffix in [".orig", ".rej"] { lower.ends_with(suffix) })
}

// The names that aren't read, but could as well be a block's as a tool's.
spec fn looks_temporary(name: Str) -> Bool {
  name == "4913" or is_generated(name, "sed", 6) or is_generated(name, "tmp", 8)
}

// The prefix and that many more bytes, with no dot. They're counted as the disk has them.
spec fn is_generated(name: Str, prefix: Str, more: Int) -> Bool {
  name.starts_with(prefix)
    and system.raw_name_bytes(name).size == prefix.size + more
    and every byte in name.bytes { byte != '.' }
}

// A file that's only listed is never opened, but its owner is told so.
pub type Treatment = read | only_list | pass_over

pub fn should_read(path: Str) -> Bool {
  claim result == not is_ruled_out(path)

  treatment(path) is :read
}

// The one decision on whether a file is read. For a subfolder, as in "ann/", it says whether its
// files are listed.
pub fn treatment(path: Str) -> Treatment {
  claim (result is :read) == not is_ruled_out(path)
  claim (result is :pass_over) == is_passed_over(path)

  spec name = own_name(path)
  claim if path.starts_with(".") or name.starts_with(".") or path.ends_with(".part") {
    result is :pass_over
  }

  claim if path.ends_with("~") or path.ends_with(".tmp") or path.ends_with(".swp") {
    result is :pass_over
  }

  claim if subfolder_without_slash(path).ends_with(".part")
      or subfolder_without_slash(path).ends_with(".bak") {
    result is :pass_over
  }

  // An ordinary text file is always read, unless its subfolder isn't.
  claim if name.ends_with(".txt") and name[0] is not '.' | '#' | '~' {
    result is :read
      or name.lower_ascii().starts_with("tmp.")
      or name.lower_ascii().contains(".tmp.")
      or is_hidden(subfolder_without_slash(path))
      or looks_temporary(subfolder_without_slash(path))
  }

  // So is a name of letters and digits, such as m31, unless it could be Vim's, sed's or Python's.
  claim if every byte in path.bytes { byte.is_letter() or byte.is_digit() } {
    result is :read or (result is :only_list and looks_temporary(path))
  }

  match by_spelling(subfolder_without_slash(path)) {
    :read => by_spelling(own_name(path))
    :only_list if own_name(path) == "" => :only_list
    else => :pass_over
  }
}

fn by_spelling(name: Str) -> Treatment {
  claim (result is :read) == not (is_hidden(name) or looks_temporary(name))
  claim (result is :pass_over) == is_hidden(name)

  lower = name.lower_ascii()
  has_dot_prefix = name.starts_with(".")
  is_partial = lower.ends_with(".part")
    or lower.ends_with(".partial")
    or lower.ends_with(".filepart")
    or lower.ends_with(".crdownload")
  is_temporary = name.starts_with("#")  // Emacs
    or name.starts_with("~")  // Word
    or name.ends_with("~")
    or lower.starts_with("tmp.")  // mktemp
    or lower.contains(".tmp.")
    or lower.ends_with(".tmp")
    or lower.ends_with(".temp")
    or lower.ends_with(".bak")
    or lower.ends_with(".swp")
    or lower.ends_with(".swo")
    or lower.ends_with("___")    // JetBrains, as in m31.txt___jb_tmp___
    or lower.ends_with(".orig")  // patch
    or lower.ends_with(".rej")
  if has_dot_prefix or is_partial or is_temporary { return :pass_over }

  size = system.raw_name_bytes(name).size
  may_be_temporary = name == "4913"  // Vim makes this to see whether it may write in the folder.
    or (name.starts_with("sed") and size == 9 and not name.contains("."))   // sed -i
    or (name.starts_with("tmp") and size == 11 and not name.contains("."))  // Python
  if may_be_temporary { :only_list } else { :read }
}

test "hidden, partial and temporary names aren't read" {
  expect not should_read(each(".m31.txt", ".m31.txt.swp", ".#m31.txt", ".goutputstream-X1Y2Z3"))
  expect not should_read(each("a.part", "a.PART", "a.partial", "a.filepart", "a.crdownload"))
  expect not should_read(each("#a#", "~$a.txt", "a~", "tmp.Xk3f9Qa1Zb", "a.txt.tmp.4021", "a.TMP"))
  expect not should_read(each("a.temp", "a.bak", "a.swp", "a.swo", "a___jb_tmp___", "4913"))
  expect not should_read(each("sedXk3f9Q", "tmpk3x9a_b2", "m31.ORIG", "m31.txt.rej"))
}

test "a name that could be a block's is listed, unless another rule passes over it" {
  expect treatment(each("4913", "sedna2003", "tmpk3x9a_b2")) is :only_list
  expect treatment(each("sedna200~", "tmpk3x9a___", "sedna.rej", ".sedna2003")) is :pass_over
}

test "names that only look like those are read" {
  expect should_read(each("m31", "m31.txt", "M 31.block", "a.part.txt", "rampart", "part", "tmp"))
  expect should_read(each("a#1", "a~b", "a.tmpl", "49130", "sedna", "sedna.txt", "sedna2003.txt"))
  expect should_read(each("tmpk3x9a_b", "tmpk3x9a_b22", "tmpk3x9.txt", "TMPK3X9A_B2", "original"))
  expect should_read("η-car.txt")
}

test "a file in a subfolder is treated as it would be at the top" {
  name = each("m31", "m31.txt", ".m31.txt", "#a#", "tmp.x", "a.part", "a~", "4913", "sedna2003")
  folder = each("ann", "sedna", "49130", "tmp", "ann.bak.2", "rampart")
  expect treatment("{folder}/{name}") == treatment(name) and should_read("{folder}/")
}

test "a subfolder is treated as a file with its name would be, and then its files are passed over" {
  folder = each(
    ".git",
    "#ann",
    "~ann",
    "TMP.Xk3f9Q",
    "ann.tmp.1",
    "ann.bak",
    "ann.PART",
    "ann~",
    "sedgewick",
    "4913",
  )
  expect treatment("{folder}/") == treatment(folder) and not should_read(folder)
  expect treatment("{folder}/{each("m31.txt", "4913")}") is :pass_over
}

test "no name that sed or Python could draw is read, whatever its bytes" (drawn: [u8; 8]) {
  tail = drawn.map(byte => if byte is '.' | '/' { u8('_') } else { byte })
  folder = each("", "ann/")
  expect not should_read(system.decode_file_name(concat([folder, "sed", tail[..6]])))
  expect not should_read(system.decode_file_name(concat([folder, "tmp", tail])))
}

test "nothing that patch leaves beside a file is read" (name: Text) {
  expect not should_read(name + each(".orig", ".ORIG", ".rej", ".Rej"))
}
