// A file's name is its path in the submission folder, such as m31.txt or ann/m31.txt.
pub module

// Such as "ann/", or "" for a file at the top.
pub fn subfolder_with_slash(name: Str) -> Str {
  claim name.starts_with(result) and result.size + own_name(name).size == name.size

  (before, some(_)) = name.cut_last('/') else return ""
  name[..before.size + 1]
}

// Such as "ann", or "" for a file at the top.
pub fn subfolder_without_slash(name: Str) -> Str {
  claim name.starts_with(result) and result.size == max(name.size - own_name(name).size - 1, 0)

  (before, some(_)) = name.cut_last('/') else return ""
  before
}

// Such as "m31.txt".
pub fn own_name(name: Str) -> Str {
  claim name.ends_with(result) and every byte in result.bytes { byte != '/' }
  claim result == name or name[name.size - result.size - 1] == '/'

  name.cut_last('/').1 else name
}

test "a name's two parts" {
  (folder, own) = each(("", "m31.txt"), ("ann/", "m31.txt"), ("ann/", ""), ("η/", "η"))
  expect subfolder_with_slash(folder + own) == folder and own_name(folder + own) == own
  expect subfolder_without_slash(folder + own) == folder.trim_suffix("/")
}
