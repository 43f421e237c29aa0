// Returns each waiting change's id, its message's id, and its text.
fn Feed.drain(edit self, room: Room) -> List<(Int, Int, Text?)> {
  var changes = List<(Int, Int, Text?)>()
  while @next(room) is some(change) {
    changes.push((change.id, change.message_id, change.message.text))
  }

  changes
}

fn busy_room() -> Room {
  var room = Room.new()
  _ = room.apply("ann", :post("tea at 3"), start: 1)
  _ = room.apply("bob", :post("oops"), start: 1)
  _ = room.apply("ann", :rewrite(1, "tea at 4"), start: 1)
  _ = room.apply("bob", :delete(2), start: 1)
  _ = room.apply("ann", :rewrite(1, "tea at 5"), start: 1)
  room
}

test "a resume from any id gives the changes after it, with latest texts and tombstones" {
  all: List<(Int, Int, Text?)> = [
    (1, 1, "tea at 5"),
    (2, 2, none),
    (3, 1, "tea at 5"),
    (4, 2, none),
    (5, 1, "tea at 5"),
  ]
  seen = each(0..=5)
  var feed = resume(busy_room(), seen)
  expect feed.drain(busy_room()) == all[seen..]
}

test "a feed that has caught up goes on with new changes" {
  var room = Room.new(), feed = resume(room, 0)
  expect feed.drain(room).is_empty()
  _ = room.apply("ann", :post("hi"), start: 1)
  expect feed.drain(room) == [(1, 1, "hi")]
  _ = room.apply("ann", :delete(1), start: 1)
  expect feed.drain(room) == [(2, 1, none)]
}

test "an id that the room hasn't reached is refused" {
  expect resume(busy_room(), 6) fails :unknown_id
}
