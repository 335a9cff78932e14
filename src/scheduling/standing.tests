import model/blocks { Block }
import model/times { Second }
import ./replanning { Night, replan }

const night = Night { twilight: 10_000, notice: 0 }

// There are few of each, so that files are often alike.
table Name | path: Str {
  ann_a    | "ann/a"
  ann_b    | "ann/b"
  anna_a   | "anna/a"
  top_a    | "a"
}

type Contents = vega | rigel | empty | unreadable

fn submission(name: Name, contents: Contents) -> Submission {
  block = Block { target: contents.name, length: 10, earliest: 0, latest: 9000, priority: 1 }
  Submission {
    name: name.path,
    digest: if contents is :unreadable { none } else { contents.name },
    reading: if contents is :vega | :rigel { :block(block) } else { :problem(contents.name) },
  }
}

fn folder(drawn: [Contents?; 4]) -> List<Submission> {
  Name.all.filter_map(name => drawn[Int(name)].map(contents => submission(name, contents)))
}

test "a subfolder that can't be listed gives the plan that it would if it hadn't changed" (
  history: [[Contents?; 4]; 3],
  others: [Contents?; 4],
  seconds: u8,
) {
  var plan = Plan.empty(night.twilight)
  for step, drawn in history {
    plan = replan(plan, folder(drawn), night, Second(step * (seconds % 16)))
  }

  row = Submission { name: "ann/", digest: none, reading: :problem("it can't be listed") }
  seen = folder(others).filter(file => subfolder_with_slash(file.name) != "ann/") + [row]
  hidden = folder(history[2]).filter(file => subfolder_with_slash(file.name) == "ann/")
  sight = Sight { listed: Set.of(seen.map(file => copy file.name)), standing: Set.of(["ann/"]) }
  for now in [plan.as_of + 1, plan.as_of + 20] {
    standing = files(plan, sight)
    expected = replan(plan, seen + hidden, night, Second(now))
    plan = replan(plan, seen + standing, night, Second(now))
    expect plan.entries == expected.entries
    expect plan.rejected.sorted_by(file => file.name[..])
      == expected.rejected.sorted_by(file => file.name[..])
  }
}
