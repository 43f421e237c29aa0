// HELLO, and the setting TOKENS.
import json
import server/scenarios {
  checkpoint, count_files_containing, send_sigterm, set_disk_fault, start, write_bytes,
}
import ../refusal { Refusal }
import ./helpers { enter, refused, send, sign_in, token, with_server }

with scenarios

test "a stranger is disconnected at its first refused line" {
  (line, reason) = each(
    ("HELLO ann", Refusal.bad_token),
    ("PING", Refusal.not_signed_in),
    ("MARK", Refusal.not_signed_in),
    ("GET / HTTP/1.1", Refusal.unknown_command),
    ("POST / HTTP/1.1", Refusal.bad_room),
  )
  with_server(() => {
    reply = write_bytes("stranger", "{line}\nHELLO {token("ann")}\n", 1s)
    expect reply.bytes().utf8_lossy() == refused(reason)
    expect reply.is_closed()
  })
}

test "a connection can't change its member, and tokens aren't logged" {
  with_server(() => {
    since = checkpoint()
    sign_in("ann")
    expect send("ann", "HELLO {token("bob")}\n") == refused(:already_signed_in)
    expect since.was_logged(`signed in member="ann"`)
    expect not since.was_logged(token("ann")) and not since.was_logged(token("bob"))
  })
}

test "a token that's nearly right gets the same refusal as any other" {
  right = token("ann")
  wrong: Text =
    each("{right}0", "{right.first_bytes(right.size - 1)}", right.upper_ascii(), "z".repeat(20))
  with_server(() => {
    expect send("stranger", "HELLO {wrong}\n") == refused(:bad_token)
  })
}

test "no token is logged, saved or sent back, and no message is logged, even from a refused line" {
  with_server(() => {
    since = checkpoint()
    secret = token("ann")
    for index, line in ["HELLO ann {secret}", "HELLO {secret}0", "hello {secret}", secret] {
      reply = send("stranger {index}", "{line}\n")
      expect reply.starts_with("ERR ") and not reply.contains(secret)
    }

    enter("ann")
    expect not send("ann", "HELLO {secret}\n").contains(secret)
    _ = send(
      "ann",
      "POST tea gossip\nEDIT tea 1 more gossip\nEDIT tea 9 gossip\nPOST chess gossip\n",
    )
    set_disk_fault(:full)
    expect send("ann", "POST tea gossip\n") == refused(:not_saved)

    expect since.was_logged("refused a line")
    expect not since.was_logged(secret) and not since.was_logged("gossip")
    expect count_files_containing(secret) == 0
  })
}

// ## Names and tokens that stop the server from starting

// Starts the server again with this TOKENS, expects it to refuse, and returns what it logged.
fn refusal_to_start(setting: Str) -> Text {
  send_sigterm()
  since = checkpoint()
  start(["TOKENS={setting}"])
  expect since.exit_codes() == [2] and since.output() == ""
  since.log_lines().join("\n")
}

test "the server won't start with a name that could pass for two fields" {
  with_server(() => {
    send_sigterm()
    since = checkpoint()
    start(["TOKENS=ann lee:{token("ann")}"])
    expect since.exit_codes() == [2]
  })
}

test "the server won't start with a name of 256 bytes" {
  with_server(() => {
    expect refusal_to_start("{"a".repeat(256)}:{token("ann")}").contains("1 to 255 bytes")
  })
}

const too_short = "error: TOKENS: has a token under 16 bytes"
const too_long = "error: TOKENS: has a token over 4090 bytes"
const unsendable = "error: TOKENS: has a token with a space or a control character"

test "the server won't start with a bad token, and says why without showing it or a name" {
  (setting, message): (Text, Str) = each(
    ("ann:tea", too_short),
    ("bob:{token("bob")},ann:{"x".repeat(15)}", too_short),
    ("{token("ann")}:ann", too_short),
    ("ann:", too_short),
    (`{"tea":"ann"}`, too_short),
    (` {"\u0074\u0065\u0061":"ann"} `, too_short),
    ("ann:two words and more than sixteen", unsendable),
    ("ann:{token("ann")}\n", unsendable),
    (`{"xxxxxxxxxxxxxxxx\u2028":"ann"}`, unsendable),
    (`{"tea":"ann",}`, "error: TOKENS: isn't valid JSON"),
    ("ann:{"x".repeat(4_091)}", too_long),
    ("ann:{"x".repeat(20_000)}", too_long),
  )
  with_server(() => {
    log = refusal_to_start(setting)
    expect log.starts_with(message)
    for secret in ["ann", "bob", "tea", "words", "xxx", "0123"] { expect not log.contains(secret) }
  })
}

test "tokens of 16 and 4,090 bytes sign in" {
  (shortest, longest) = ("x".repeat(16), "x".repeat(4_090))
  with_server(() => {
    start(["TOKENS=ann:{shortest},bob:{longest}"])
    expect send("ann", "HELLO {shortest}\n") == "OK ann\n"
    expect send("bob", "HELLO {longest}\r\n") == "OK bob\n"
  })
}

// ## Drawn tokens

table Piece | text: Str  | can_be_sent: Bool {
  letter    | "x"        | true
  colon     | ":"        | true
  brace     | "\{"       | true
  escape    | `\u0041`   | true
  accent    | "é"        | true
  emoji     | "🍵"       | true
  space     | " "        | false
  enter     | "\r"       | false
  next_line | "\u{85}"   | false
  separator | "\u{2028}" | false
}

type Pieces = List<Piece> where it.size <= 2
type Slack = Int where -1 <= it <= 2
type Form = pairs | json | escaped_json

// A token of these pieces and then padding, whose size is near the lower or the upper limit.
data DrawnToken { pieces: Pieces, is_long: Bool, slack: Slack }
type DrawnTokens = List<DrawnToken> where 1 <= it.size <= 3

fn DrawnToken.text(self, number: Int) -> Text {
  size = if @is_long { 4_090 - @slack } else { 16 + @slack }
  start = "{number}{@pieces.map(piece => piece.text).join("")}"
  start + "q".repeat(size - start.size)
}

fn tokens_setting(form: Form, tokens: [Text]) -> Text {
  entries = List.filled_by(tokens.size, index => match form {
    :pairs => "member{index}:{tokens[index]}"
    :json => "{json.quote(tokens[index])}:\"member{index}\""
    :escaped_json => "{json.quote(tokens[index]).replace("q", `\u0071`)} : \"member{index}\""
  })

  if form is :pairs { entries.join(",") } else { "\{{entries.join(", ")}}" }
}

test "in any form of TOKENS, either each token is long and signs in, or the server won't start" (
  form: Form,
  drawn: DrawnTokens,
) {
  tokens = List.filled_by(drawn.size, index => drawn[index].text(index))
  setting = tokens_setting(form, tokens)
  with_server(() => {
    if drawn.all(one => one.slack >= 0 and one.pieces.all(piece => piece.can_be_sent)) {
      start(["TOKENS={setting}"])
      for index, secret in tokens {
        expect send("member{index}", "HELLO {secret}\n") == "OK member{index}\n"
      }
    } else {
      log = refusal_to_start(setting)
      expect log.starts_with("error: TOKENS: has a token ")
      expect not log.contains("member") and not log.contains("qq")
    }
  })
}
