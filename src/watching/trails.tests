import ./listing { Listing }

fn subfolder_renamed(n: Int) -> List<unix.Change> {
  away = unix.Change {
    id: 1,
    kind: :moved_away,
    is_folder: true,
    move_id: n + 1,
    name: "d{n}".bytes,
  }

  [away, unix.Change { ..away, kind: :moved_here, name: "d{n + 1}".bytes }]
}

test "a subfolder that moves too fast to be listed keeps its block, unless that's reported gone" {
  var trails = Trails(), now = Clock.monotonic()
  trails.begin(Map.of_pairs([("d0/a", "A")]))
  kind = each(unix.ChangeKind.metadata_changed, :removed, :moved_away)
  trails.follow([unix.Change { id: 1, kind, name: "d0/a".bytes }], now)
  nothing = Look(Listing { items: [], unread: [] })
  for n in 0..20 by 2 {
    now += 100ms
    trails.follow(subfolder_renamed(n) + subfolder_renamed(n + 1), now)
    trails.find_in(nothing, now)
  }

  expect trails.let_stand(now - 250ms, nothing, Set()).standing.has("d0/a")
    == (kind is :metadata_changed)
}
