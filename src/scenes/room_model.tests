// A plain model of a room, which rooms.tests and numbers.tests compare the server with. It shares
// no logic with the server, so that a slip in either one fails a test.
import ../refusal { Refusal }

pub type Member = ann | bob
pub type Topic = tea | chess
pub type MessageId = Int where 0 <= it <= 5

// The model keeps every change as it was asked for, and works out a message's text when it's read.
pub data ModelChange { message_id: Int, author: Member, text: Text?, answers: Int? = none }

fn latest(model: [ModelChange], message_id: Int) -> ModelChange? {
  model.last_where(change => change.message_id == message_id)
}

pub fn model_refusal(model: [ModelChange], change: ModelChange) -> Refusal? {
  current = latest(model, change.answers else change.message_id) else return :no_such_message
  if change.answers is none and current.author != change.author { return :not_author }
  if current.text is none { :deleted } else { none }
}

fn model_bracket(model: [ModelChange], message_id: Int) -> Text {
  answered = model[message_id - 1].answers else return ""
  text = latest(model, answered)?.text else return "[re {answered} deleted] "
  var quote = ""
  for index, char in text.char_list() {
    if index < 40 { quote.push_char(char) }
    if index == 40 { quote.add("...") }
  }

  "[re {answered} {model[answered - 1].author.name}: {quote}] "
}

pub fn model_resume(room: Str, model: [ModelChange], seen: Int) -> Text {
  var output = "OK {model.size}\n"
  for id in seen + 1..=model.size {
    ModelChange { message_id, author, .. } = model[id - 1]
    bracket = model_bracket(model, message_id)
    output.add(match latest(model, message_id)?.text {
      none => "DELETED {room} {id} {message_id}\n"
      some(text) if id == message_id => "POSTED {room} {id} {author.name} {bracket}{text}\n"
      some(text) => "EDITED {room} {id} {message_id} {author.name} {bracket}{text}\n"
    })
  }

  output
}
