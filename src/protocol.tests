import ./room { Room }

fn parse_text(text: Str) -> Command { parse(:whole(copy text.bytes)) }

test "a line that isn't a command names its problem" {
  expect parse(:too_long) fails :too_long
  expect parse(:whole([0xff])) fails :not_utf8
  expect parse_text("") fails :empty_line
  expect parse_text(each("ping", " PING", "GET / HTTP/1.1")) fails :unknown_command
}

test "PING takes no arguments" {
  expect parse_text("PING") == :ping
  expect parse_text(each("PING x", "PING ")) fails :extra_argument
}

test "MARK takes no arguments" {
  expect parse_text("MARK") == :mark
  expect parse_text(each("MARK now", "MARK ")) fails :extra_argument
}

test "a character that could break a line or drive a terminal is refused" {
  char = each("\r", "\u{0}", "\u{1b}", "\u{7f}", "\u{85}", "\u{2028}")
  expect parse_text("PING {char}") fails :control_char
}

test "HELLO takes one token" {
  expect parse_text("HELLO s3cret") == :hello("s3cret")
  expect parse_text(each("HELLO", "HELLO ", "HELLO  s3cret")) fails :missing_token
  expect parse_text("HELLO ann s3cret") fails :extra_argument
}

test "JOIN takes a room, and may take an id" {
  expect parse_text("JOIN tea-room_2") == :join("tea-room_2", 0, none)
  expect parse_text("JOIN tea 17") == :join("tea", 17, none)
  expect parse_text("JOIN tea ") fails :missing_id
  expect parse_text("JOIN tea {each("-1", "+1", "1.5", "x", "9".repeat(30))}") fails :bad_id
}

test "JOIN may take a mark after its id" {
  mark = "0123456789abcdef"
  expect parse_text("JOIN tea 1 {mark}") == :join("tea", 1, Mark.of(mark))
  expect parse_text(each("JOIN tea 1 {mark} x", "JOIN tea 1 {mark} ")) fails :extra_argument
  expect parse_text("JOIN tea {mark}") fails :bad_id
}

test "a mark is 16 of 0-9 and a-f, even with id 0" {
  mark = each("", "2", "abc", "0123456789ABCDEF", "0123456789abcdeg", "0123456789abcdef0")
  expect parse_text("JOIN tea {each(0, 1)} {mark}") fails :bad_mark
}

test "an id may have leading zeros, and is refused if it's over 2^56" {
  expect parse_text("DELETE tea 007") == :act("tea", :delete(7), none)
  expect parse_text("JOIN tea {1 << 56}") == :join("tea", 1 << 56, none)
  expect parse_text("JOIN tea {(1 << 56) + 1}") fails :bad_id
}

// Reads the range that an explanation gives, as in "1 to 64" or "1 to 2^56,".
fn stated_range(reason: Refusal) -> (Int, Int)? {
  words = reason.explanation.words().list()
  at = try words.find("to")
  top = words[at + 1].trim_suffix(",")
  high = if top.strip_prefix("2^") is some(power) {
    1 << try power.to_int()
  } else {
    try top.to_int()
  }

  (try words[at - 1].to_int(), high)
}

// Each place where a line has a number, or a name with a limit on its size.
table Slot      | line: Str                   | refusal: Refusal {
  join_id       | "JOIN tea #"                | :bad_id
  reply_id      | "REPLY tea # x"             | :bad_id
  edit_id       | "EDIT tea # x"              | :bad_id
  delete_id     | "ONCE phone 1 DELETE tea #" | :bad_id
  once_number   | "ONCE phone # POST tea x"   | :bad_number
  cancel_number | "CANCEL tea phone #"        | :bad_number
  room_name     | "LEAVE @"                   | :bad_room
  device_name   | "CANCEL tea @ 1"            | :bad_device
}

test "a well-formed argument is refused just if it's outside the range that its refusal gives" {
  (slot, power, offset) = (each(Slot.all), each(0..=70), each(-1, 0, 1))
  is_name = slot.line.has('@')
  value = (i128(1) << if is_name { 1 + power % 10 } else { power }) + offset
  argument: Text = if is_name { "a".repeat(Int(value)) } else { "{value}" }
  line = slot.line.replace(if is_name { "@" } else { "#" }, argument)
  refusal: Refusal? = {
    _ = parse_text(line)
    none
  } catch reason {
    reason
  }

  is_allowed = if stated_range(slot.refusal) is some((low, high)) {
    low <= value <= high
  } else {
    true
  }

  expect refusal == if is_allowed { none } else { slot.refusal }
}

test "a room's name has one spelling, and at most 64 bytes" {
  expect parse_text("LEAVE {"a".repeat(64)}") == :leave("a".repeat(64))
  expect parse_text("LEAVE {each("a".repeat(65), "Tea", "thé", "#tea")}") fails :bad_room
  expect parse_text(each("LEAVE", "JOIN", "POST")) fails :missing_room
}

test "a post's text is kept exactly" {
  expect parse_text("POST tea  two\tthés ") == :act("tea", :post(" two\tthés "), none)
  expect parse_text(each("POST tea", "POST tea ")) fails :missing_text
}

test "EDIT and DELETE name a message" {
  expect parse_text("EDIT tea 3 4 cups") == :act("tea", :rewrite(3, "4 cups"), none)
  expect parse_text("DELETE tea 3") == :act("tea", :delete(3), none)
  expect parse_text(each("EDIT tea", "DELETE tea")) fails :missing_id
  expect parse_text(each("EDIT tea three cups", "DELETE tea three")) fails :bad_id
  expect parse_text(each("EDIT tea 3", "EDIT tea 3 ")) fails :missing_text
  expect parse_text("DELETE tea 3 4") fails :extra_argument
}

test "REPLY is read as EDIT is" {
  expect parse_text("REPLY tea 03  4 cups ") == :act("tea", :reply(3, " 4 cups "), none)
  expect parse_text("REPLY") fails :missing_room
  expect parse_text("REPLY Tea x") fails :bad_room
  expect parse_text("REPLY tea") fails :missing_id
  expect parse_text("REPLY tea {each("yes", "{(1 << 56) + 1} yes")}") fails :bad_id
  expect parse_text(each("REPLY tea 3", "REPLY tea 3 ")) fails :missing_text
}

test "ONCE carries a change, under a device and a number" {
  label = Label { device: "my-phone_2", number: 7 }
  expect parse_text("ONCE my-phone_2 007 POST tea  hi ") == :act("tea", :post(" hi "), label)
  expect parse_text("ONCE my-phone_2 7 REPLY tea 3 hi") == :act("tea", :reply(3, "hi"), label)
  expect parse_text("ONCE my-phone_2 7 EDIT tea 3 hi") == :act("tea", :rewrite(3, "hi"), label)
  expect parse_text("ONCE my-phone_2 7 DELETE tea 3") == :act("tea", :delete(3), label)
  expect parse_text("ONCE {"a".repeat(64)} {1 << 56} DELETE tea 3")
    == :act("tea", :delete(3), Label { device: "a".repeat(64), number: 1 << 56 })
}

test "a ONCE names its leftmost problem" {
  (rest, problem): (Text, Refusal) = each(
    ("", :bad_device),
    ("  phone 1 POST tea x", :bad_device),
    (" Phone 0 PING", :bad_device),
    (" {"a".repeat(65)} 1 POST tea x", :bad_device),
    (" phone", :bad_number),
    (" phone 0 POST tea x", :bad_number),
    (" phone +1 PING", :bad_number),
    (" phone {(1 << 56) + 1} POST tea x", :bad_number),
    (" phone {"9".repeat(30)} POST tea x", :bad_number),
    (" phone 1", :not_a_change),
    (" phone 1  POST tea x", :not_a_change),
    (" phone 1 PING", :not_a_change),
    (" phone 1 JOIN Tea", :not_a_change),
    (" phone 1 post tea x", :not_a_change),
    (" phone 1 ONCE phone 2 POST tea x", :not_a_change),
    (" phone 1 POST", :missing_room),
    (" phone 1 POST Tea", :bad_room),
    (" phone 1 POST tea", :missing_text),
    (" phone 1 REPLY tea 1", :missing_text),
    (" phone 1 EDIT tea x", :bad_id),
    (" phone 1 DELETE tea 1 x", :extra_argument),
  )
  expect parse_text("ONCE{rest}") fails problem
}

test "CANCEL takes a room, a device and a number" {
  expect parse_text("CANCEL tea phone 03") == :cancel("tea", Label { device: "phone", number: 3 })
  expect parse_text("CANCEL") fails :missing_room
  expect parse_text("CANCEL Tea Phone 0") fails :bad_room
  expect parse_text(each("CANCEL tea", "CANCEL tea ", "CANCEL tea Phone 0")) fails :bad_device
  expect parse_text(
    "CANCEL tea phone{each("", " ", " 0 x", " 72057594037927937")}"
  ) fails :bad_number
  expect parse_text(each("CANCEL tea phone 1 x", "CANCEL tea phone 1 ")) fails :extra_argument
}

fn spell(command: Command) -> Text {
  match command {
    :hello(token) => "HELLO {token}"
    :ping => "PING"
    :mark => "MARK"
    :join(room, seen, none) => "JOIN {room} {seen}"
    :join(room, seen, some(mark)) => "JOIN {room} {seen} {mark}"
    :leave(room) => "LEAVE {room}"
    :cancel(room, label) => "CANCEL {room} {label.device} {label.number}"
    :act(room, :post(text), none) => "POST {room} {text}"
    :act(room, :reply(id, text), none) => "REPLY {room} {id} {text}"
    :act(room, :rewrite(id, text), none) => "EDIT {room} {id} {text}"
    :act(room, :delete(id), none) => "DELETE {room} {id}"
    :act(room, action, some(label)) =>
      "ONCE {label.device} {label.number} {spell(:act(room, action, none))}"
  }
}

type Word = number | mark | blank | other(Text)
type Words = List<Word> where it.size <= 3

test "a command accounts for every byte of its line" (words: Words) {
  var line: Text = each(
    "HELLO",
    "PING",
    "MARK",
    "JOIN tea",
    "LEAVE",
    "POST tea",
    "REPLY tea",
    "EDIT tea 1",
    "DELETE tea",
    "CANCEL tea phone",
  )
  line = each("", "ONCE phone 3 ") + line
  for word in words {
    line.add(match word {
      :number => " 12"
      :mark => " 0123456789abcdef"
      :blank => " "
      :other(text) => " x{text}"
    })
  }

  command = parse_text(line) catch _ { return }
  expect spell(command) == if line == "JOIN tea" { "JOIN tea 0" } else { line }
}

// ## The lines for replies

// The line for the latest change, once ann has posted `question`, bob has answered "yes", and these
// actions have followed.
fn last_line(question: Str, later: [(Text, Action)] = []) -> Text {
  var tea = Room.new()
  _ = tea.apply("ann", :post(question), start: 1)
  _ = tea.apply("bob", :reply(1, "yes"), start: 1)
  for (member, action) in later { _ = tea.apply(member, action, start: 1) }

  var place = feed.resume(tea, tea.last_id() - 1)
  change_line("tea", place.next(tea) else panic("there's one change to come"))
}

test "a quote is 40 code points, and then dots if there are more" {
  char = each("x", " ", "\t", "]", "é", "\u{301}", "€", "🍵")
  (count, quote): (Int, Text) = each(
    (1, char.repeat(1)),
    (39, char.repeat(39)),
    (40, char.repeat(40)),
    (41, "{char.repeat(40)}..."),
    (1_000, "{char.repeat(40)}..."),
  )
  expect last_line(char.repeat(count)) == "POSTED tea 2 bob [re 1 ann: {quote}] yes\n"
}

test "a reply to a reply quotes only its own words, but a post's bracket is just text" {
  expect last_line("at three?", [("ann", :reply(2, "good"))])
    == "POSTED tea 3 ann [re 2 bob: yes] good\n"
  expect last_line("[re 9 cy: hi] a]b") == "POSTED tea 2 bob [re 1 ann: [re 9 cy: hi] a]b] yes\n"
}

test "a quote has its message's latest text, and nothing but the id once it's deleted" {
  (action, shown): (Action, Str) =
    each((:rewrite(1, "at four?"), "[re 1 ann: at four?]"), (:delete(1), "[re 1 deleted]"))
  expect last_line("at three?", [("ann", action), ("bob", :rewrite(2, "no"))])
    == "EDITED tea 4 2 bob {shown} no\n"
}

test "a deleted reply's tombstone has no bracket" {
  expect last_line("at three?", [("bob", :delete(2))]) == "DELETED tea 3 2\n"
}
