import system { FakeDisk }
import ./room { Message }

const own_mark: Mark = "0123456789abcdef"

fn message(author: Str, text: Text?) -> Entry { :message(Message { author, text }) }

fn phone(number: Number) -> Label { Label { device: "phone", number } }

// A checkpoint in which ann has one message and bob has deleted his, and then a post in another
// room.
fn good_log() -> List<Record> {
  [
    :entry("tea", 1, message("ann", "hi")),
    :entry("tea", 2, message("bob", none)),
    :entry("tea", 3, :revision(2)),
    :change("chess", 1, "bob", :post("e4")),
  ]
}

fn replayed(log: [Record]) -> Rooms {
  var rooms = Rooms.new(own_mark)
  for record in log { expect rooms.replay(bytes.encode(record)) }

  rooms
}

test "a replay puts each record in its own room" {
  rooms = replayed(good_log() + [:change("tea", 4, "ann", :rewrite(1, "hello"))])
  expect rooms.room("tea").entries
    == [message("ann", "hello"), message("bob", none), :revision(2), :revision(1)]
  expect rooms.room("chess").entries == [message("bob", "e4")]
}

test "a record is refused unless it has its room's next id" {
  (name, id) = each(("tea", 0), ("tea", 2), ("tea", 3), ("tea", 5), ("chess", 4), ("films", 2))
  record: Record = each(
    Record.entry(name, id, message("ann", "hi")),
    Record.kept(name, id, message("ann", "hi"), 0),
    Record.change(name, id, "ann", :post("hi")),
    Record.numbered(name, id, "ann", :post("hi"), phone(1)),
  )
  var rooms = replayed(good_log())
  expect not rooms.replay(bytes.encode(record))
}

test "a record is refused if its room wouldn't have allowed it" {
  record: Record = each(
    Record.change("tea", 4, "bob", :rewrite(1, "not his")),
    Record.change("tea", 4, "bob", :delete(1)),
    Record.change("tea", 4, "bob", :rewrite(2, "back again")),
    Record.change("tea", 4, "bob", :delete(3)),
    Record.numbered("tea", 4, "bob", :delete(1), phone(1)),
    Record.change("films", 1, "ann", :delete(1)),
    Record.change("tea", 4, "ann", :reply(2, "too late")),
    Record.change("tea", 4, "ann", :reply(4, "to itself")),
    Record.change("films", 1, "ann", :reply(1, "wrong room")),
    Record.entry("tea", 4, :revision(3)),
    Record.entry("tea", 4, :revision(4)),
  )
  var rooms = replayed(good_log())
  expect not rooms.replay(bytes.encode(record))
}

test "a record is refused if its text or author could forge a line" {
  (author, text) =
    each(("ann", "hi\nDELETED tea 2 1"), ("ann lee", "hi"), ("a\nb", "hi"), ("", "hi"))
  record: Record = each(
    Record.entry("tea", 1, message(author, text)),
    Record.kept("tea", 1, message(author, text), 0),
    Record.change("tea", 1, author, :post(text)),
  )
  var rooms = Rooms.new(own_mark)
  expect not rooms.replay(bytes.encode(record))

  rooms = replayed(good_log())
  expect not rooms.replay(bytes.encode(Record.change("tea", 4, author, :reply(1, text))))
}

test "an entry is refused if its start hasn't been logged" {
  var rooms = replayed([:start(own_mark)])
  expect not rooms.replay(bytes.encode(Record.kept("tea", 1, message("ann", "hi"), 2)))
  expect rooms.replay(bytes.encode(Record.kept("tea", 1, message("ann", "hi"), 1)))
}

test "bytes that aren't one whole record are refused" {
  whole = bytes.encode(Record.change("tea", 1, "ann", :post("hi")))
  var rooms = Rooms.new(own_mark)
  expect not rooms.replay(whole[..each(0..whole.size)])
  expect not rooms.replay(whole + [0])
  expect rooms.replay(whole)
}

// ## Numbered changes

const anns_phone = Sender { room: "tea", member: "ann", device: "phone" }

fn receipt_record(number: Number, id: Int) -> Record {
  :receipt(anns_phone, Receipt { number, id, kind: :post })
}

test "a number makes one change, and a replay remembers which"
    with Fs, Disk, FileInfo, FileControl = FakeDisk.new(),
      wal.Wal = wal.open("data", "history", _ => false) {
  var rooms =
    replayed(good_log() + [receipt_record(2, 1), :numbered("tea", 4, "ann", :delete(1), phone(5))])
  expect rooms.commit("tea", "ann", :post("other words"), phone(2)) == :again(1)
  expect rooms.commit("tea", "ann", :delete(1), phone(5)) == :again(4)
  expect rooms.commit("tea", "ann", :delete(1), phone(2)) fails :number_reused
  expect rooms.commit("tea", "ann", :delete(1), phone(4)) fails :overtaken
  expect rooms.commit("tea", "ann", :delete(1), phone(9)) fails :deleted
  expect rooms.commit("tea", "ann", :post("hi"), phone(6)) == :made(5)
  expect rooms.commit("tea", "ann", :post("hi"), phone(6)) == :again(5)
  expect rooms.commit("tea", "bob", :post("hi"), phone(2)) == :made(6)
  expect rooms.commit("chess", "ann", :post("hi"), phone(2)) == :made(2)
}

test "a record is refused if its number is settled" {
  number: Number = each(1, 2)
  record = each(
    receipt_record(number, 2),
    Record.cancel(anns_phone, number),
    Record.numbered("tea", 4, "ann", :post("hi"), phone(number)),
  )
  settling = each(receipt_record(2, 1), Record.cancel(anns_phone, 2))
  var rooms = replayed(good_log() + [settling])
  expect not rooms.replay(bytes.encode(record))
}

test "a receipt is refused unless its room has that id" {
  var rooms = replayed(good_log())
  expect not rooms.replay(bytes.encode(receipt_record(1, each(-1, 0, 4))))
  expect rooms.replay(bytes.encode(receipt_record(1, 3)))
}
