import random
import model/blocks { Length }
import model/times { Second }

// A request for ten seconds.
fn request(
  id: Size,
  priority: Int,
  earliest: Second,
  latest: Second,
  home: Second? = none,
) -> Request {
  Request { job: Job { id, length: 10, earliest, latest, home }, priority }
}

// Lists the result as "id@start", in order of time.
fn night(requests: [Request]) -> Text {
  arrange(requests).starts.map((id, start) => "{id}@{start}").join(" ")
}

test "the higher priority wins, then the one that had a place, and then the first to arrive" {
  expect night([request(1, Int.min_value(), 0, 0, 0), request(2, Int.max_value(), 0, 0)]) == "2@0"
  expect night([request(1, 5, 0, 0), request(2, 5, 0, 0, 0)]) == "2@0"
  expect night([request(2, 5, 0, 0), request(1, 5, 0, 0)]) == "1@0"
}

test "a high priority moves for a low one, if both then fit" {
  requests = [request(1, 9, 0, 50, 0), request(2, 1, 0, 0)]
  expect night(requests) == "2@0 1@10"
  expect arrange(requests).gave_way_to == Map.of_pairs([(1, 2)])
}

test "on a full night the lowest priority goes, and the others stay put" {
  requests = [
    request(1, 3, 0, 20, 0),
    request(2, 1, 0, 20, 10),
    request(3, 2, 0, 20, 20),
    request(4, 5, 0, 20),
  ]
  expect night(requests) == "1@0 4@10 3@20"
  expect arrange(requests).gave_way_to == Map.of_pairs([(2, 4)])
}

test "a block that's in the way takes the place of a lower one elsewhere" {
  requests = [
    request(1, 9, 0, 20, 0),
    request(2, 9, 10, 10, 10),
    request(3, 1, 20, 20, 20),
    request(4, 5, 0, 0),
  ]
  expect night(requests) == "4@0 2@10 1@20"
  expect arrange(requests).gave_way_to == Map.of_pairs([(1, 4), (3, 4)])
}

test "nothing is dropped for a block that wouldn't fit anyway" {
  expect night([request(1, 1, 0, 0, 0), request(2, 9, 10, 10, 10), request(3, 5, 5, 5)])
    == "1@0 2@10"
}

test "a block that has grown doesn't push out its equal" {
  grown = Request { job: Job { id: 1, length: 15, earliest: 0, latest: 0, home: 0 }, priority: 1 }
  expect night([grown, request(2, 1, 10, 10, 10)]) == "2@10"
}

// Each row has an id, a priority, a length, a window and an old start.
fn arrange_rows(rows: [(Size, Int, Length, Second, Second, Second?)]) -> Arrangement {
  arrange(rows.map(((id, priority, length, earliest, latest, home)) => {
    Request { job: Job { id, length, earliest, latest, home }, priority }
  }))
}

test "a block doesn't move for newcomers that could both have gone after it" {
  arrangement = arrange_rows([
    (1, 0, 8, 16, 21, 16),
    (2, 0, 5, 5, 10, 5),
    (3, 1, 1, 14, 28, 14),
    (4, 3, 7, 8, 22, none),
    (5, 1, 7, 13, 22, none),
  ])

  expect arrangement.starts == Map.of_pairs([(2, 5), (3, 14), (4, 15), (5, 22)])
}

test "nor does it move for one that could have gone where the others have left room" {
  arrangement = arrange_rows([
    (1, 0, 5, 11, 11, 11),
    (2, 3, 6, 6, 23, 21),
    (3, 1, 5, 11, 16, 16),
    (4, 2, 1, 23, 28, 27),
    (5, 2, 8, 12, 21, none),
  ])

  expect arrangement.starts.keys().sorted() == [2, 3, 4, 5] and arrangement.starts.get(4) == 27
}

// Block 6 drops 2 to keep 1. Then 5 drops 1, and there's room for either 2 or 4.
test "of two equals that had places, the first to arrive keeps one" {
  arrangement = arrange_rows([
    (1, 0, 7, 11, 16, 15),
    (2, 0, 5, 10, 15, 10),
    (3, 2, 2, 17, 22, 22),
    (4, 0, 6, 4, 4, 4),
    (5, 2, 7, 20, 22, none),
    (6, 3, 6, 9, 23, none),
  ])

  expect arrangement.starts.keys().sorted() == [2, 3, 5, 6]
}

// Among so many, no room is found for 15 until 23 has been let in and has moved 12. Then 15 takes
// the place of 23.
test "a block isn't said to have moved for one that ends up with no place" {
  rows: List<(Size, Int, Length, Second, Second, Second?)> = [
    (3, 2, 2, 26, 26, 26),
    (4, 3, 1, 51, 56, 55),
    (9, 2, 4, 28, 33, 30),
    (11, 3, 8, 6, 46, 7),
    (12, 2, 4, 33, 73, 51),
    (13, 4, 6, 20, 40, 34),
    (14, 2, 1, 13, 18, 16),
    (15, 2, 4, 9, 14, none),
    (19, 3, 9, 12, 17, 17),
    (21, 4, 7, 36, 41, 40),
    (23, 0, 7, 44, 49, none),
  ]
  arrangement = arrange_rows(rows)
  expect arrangement.starts.has(15) and not arrangement.starts.has(23)
  expect arrangement.starts.get(12) == 56 and arrangement.gave_way_to.get(12) == 15
}

// Among nine, every fit is found, so whole_nights.tests shows that the usual choice is right.
test "a long night's way to make room keeps the same blocks as the usual way" (seed: u64) {
  var rng = random.new(seed), requests = List<Request>()
  for id in 0..9 {
    earliest = Second(rng.below(20))
    latest = Second(earliest + [0, 5, 15][rng.below(3)])
    job = Job { id, length: Second(rng.below(9)) + 1, earliest, latest, home: none }
    requests.push(Request { job, priority: rng.below(3) + id / 4 })
    if rng.below(2) == 0 { continue }  // It arrives with the next one.

    starts = arrange(requests).starts
    expect arrange(requests, max_short_places: 0).starts.keys().sorted() == starts.keys().sorted()
    for edit one in requests {
      one.job.home = starts.get(one.job.id).map(start => Second(start))
    }
  }
}

test "on a long night, urgent blocks take the places of the last to arrive, and nothing moves" {
  planned = List.filled_by(480, id => request(id, 1, 0, 4790, Second(id * 10)))
  urgent = List.filled_by(each(60, 120), n => request(480 + n, 9, 0, 4790))
  starts = arrange(planned + urgent).starts
  expect urgent.all(one => starts.has(one.job.id))
  for id in 0..480 {
    expect starts.get(id) == if id < 480 - urgent.size { id * 10 } else { none }
  }
}
