// What a look at the folder found, kept so that the next can tell what has changed. A file's time
// of change can be put back, or be too coarse, so it's the contents that are compared.
import ./listing { Listing }

internal type Look { marks: Map<Text, Mark>, internal plan_folder: Text? }
internal type Mark = digest(Text) | unreadable(reason: Text) | unread

internal fn Look.new(listed: Listing) -> Look {
  var marks = Map.of(listed.unread, name => (copy name, Mark.unread))
  for item in listed.items {
    marks[item.name] = match item.contents {
      :bytes(bytes) => :digest(listing.digest(bytes))
      :unreadable(reason) | :unlisted_subfolder(reason) => :unreadable(reason)
    }
  }

  Look { marks, plan_folder: listed.plan_folder }
}

// The names of the files that have come, gone or changed.
internal fn Look.changes_since(self, earlier: Look) -> List<Text> {
  names = Set.of(@marks.keys() + earlier.marks.keys())
  names.keys().filter(name => @marks.get(name) != earlier.marks.get(name))
}

internal fn Look.mark_of(self, name: Str) -> Mark? { @marks.get(name) }

// The names of the files that have each of these marks.
internal fn Look.names_with(self, wanted: Set<Mark>) -> Map<Mark, Set<Text>> {
  var found = Map.of(wanted.keys(), mark => (copy mark, Set<Text>()))
  for name, mark in @marks {
    if edit found.get(mark) is some(names) { names.add(name) }
  }

  found
}

internal fn Look.marks_of(self, names: Set<Text>) -> Set<Mark> {
  Set.of(names.keys().filter_map(name => copy @marks.get(name)))
}

// How many files have each of these marks, under whatever names.
internal fn Look.count(self, wanted: Set<Mark>) -> Map<Mark, Int> {
  var counts = Map<Mark, Int>()
  for _, mark in @marks {
    if wanted.has(mark) { counts.increment(mark) }
  }

  counts
}
