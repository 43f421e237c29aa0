fn room_with_greeting() -> Room {
  var room = Room.new()
  expect room.apply("ann", :post("hi"), start: 1) == 1
  room
}

test "posts, edits and deletions share one run of ids" {
  var room = room_with_greeting()
  expect room.apply("ann", :rewrite(1, "hello"), start: 1) == 2
  expect room.apply("bob", :post("hey"), start: 1) == 3
  expect room.apply("bob", :delete(3), start: 1) == 4
  expect room.apply("bob", :post("hey again"), start: 1) == 5
  expect room.message(1) == Message { author: "ann", text: "hello" }
  expect room.message(3) == Message { author: "bob", text: none }
}

test "only the author can edit or delete a message" {
  var room = room_with_greeting()
  expect room.apply(
    each("bob", "Ann", ""),
    each(:rewrite(1, "x"), :delete(1)),
    start: 1,
  ) fails :not_author
  expect room == room_with_greeting()
}

test "a deleted message can't be edited or deleted again" {
  var room = room_with_greeting()
  _ = room.apply("ann", :delete(1), start: 1)
  expect room.apply("ann", each(:rewrite(1, "x"), :delete(1)), start: 1) fails :deleted
}

test "only a post's id names a message" {
  var room = room_with_greeting()
  edit_id = room.apply("ann", :rewrite(1, "hello"), start: 1)
  id = each(Int.min_value(), 0, edit_id, 3, Int.max_value())
  expect room.apply("ann", each(:delete(id), :reply(id, "x")), start: 1) fails :no_such_message
}

test "a saved revision has to be of an earlier message" {
  var room = room_with_greeting()
  expect room.load_entry(:revision(1), start: 1)
  expect not room.load_entry(:revision(each(0, 2, 3)), start: 1)
}

test "anyone may answer a message until it's deleted" {
  author: Text = each("ann", "bob")
  var room = room_with_greeting()
  expect room.apply(author, :reply(1, "hey"), start: 1) == 2
  expect room.message(2) == Message { author, text: "hey", answers: 1 }
  _ = room.apply("ann", :delete(1), start: 1)
  expect room.apply(author, :reply(1, "x"), start: 1) fails :deleted
}

test "a reply is its author's, and answers the same message until it's deleted" {
  var room = room_with_greeting()
  _ = room.apply("bob", :reply(1, "hey"), start: 1)
  expect room.apply("ann", each(:rewrite(2, "x"), :delete(2)), start: 1) fails :not_author
  _ = room.apply("ann", each(:rewrite(1, "hello"), :delete(1)), start: 1)
  _ = room.apply("bob", :rewrite(2, "ho"), start: 1)
  expect room.message(2) == Message { author: "bob", text: "ho", answers: 1 }
  _ = room.apply("bob", :delete(2), start: 1)
  expect room.message(2) == Message { author: "bob", text: none }
}

test "a saved reply has to answer an earlier message, which may have been deleted since" {
  var room = room_with_greeting()
  _ = room.apply("ann", :delete(1), start: 1)
  reply = Message { author: "bob", text: "hey" }
  expect not room.load_entry(:message(Message { ..reply, answers: each(-1, 0, 2, 3, 4) }), start: 1)
  expect room.load_entry(:message(Message { ..reply, answers: 1 }), start: 1)
}
