// Data that earlier releases wrote still opens, and what was added since works on it.
import codec
import server/scenarios { send_sigterm }
import server/wal
import ./helpers {
  Stop, ask, ask_mark, restart, revised_history, send, sign_in, start_on, visit, with_server,
}

with scenarios

// Starts the server again, on a log that has just these records.
fn start_on_records(hex_records: [Text]) {
  send_sigterm()
  scenarios.main_host().run_function(() => {
    var log = wal.open_blocking("old", "history", _ => false)
    for record in hex_records { log.append(codec.from_hex(record) else panic("it's hex")) }

    wal.ended(log)
  })

  start_on("old")
}

// The records of `revised_history` as the server wrote them before there were marks, in hex: a
// checkpoint of three entries, and then a change.
const unmarked_records: List<Text> = [
  "c3501d4374656101c1162c82d8f32cf54566696e616c43616e6e",
  "c3501d4374656102c1162c82d8f32cf54673656372657443616e6e",
  "c3501d4374656103c18eb901",
  "c42073437465610443616e6ec1882302",
]

test "data from before there were marks opens, and a mark covers its ids" {
  with_server(() => {
    start_on_records(unmarked_records)
    mark = ask_mark()
    expect visit("bob", "JOIN tea 4 {mark}") == "OK 4\n"
    restart(each(Stop.all))
    expect visit("bob", "JOIN tea 4 {mark}") == "OK 4\n"
    expect visit("bob", "JOIN tea") == revised_history
  })
}

// What the server wrote before there were numbers, in hex: a checkpoint of two marks and a post,
// and then another post.
const unnumbered_records: List<Text> = [
  "c1f4615030663061323231363632626331383736",
  "c1f4615061313130663166366163396232643462",
  "c438af4374656101c1162c82d8f32cf545666972737443616e6e01",
  "c42073437465610243616e6ec1a073467365636f6e64",
]

test "data from before there were numbers opens, and takes a numbered change" {
  with_server(() => {
    start_on_records(unnumbered_records)
    sign_in("ann")
    expect send("ann", "JOIN tea 2 a110f1f6ac9b2d4b\n") == "OK 2\n"
    expect ask("ann", "ONCE phone 1 POST tea one") == "OK 3\n"
    restart(:sigterm)
    expect visit("ann", "JOIN tea 3\nONCE phone 1 POST tea one") == "OK 3\nOK 3 again\n"
  })
}

// What the server wrote before there were replies, in hex, for Ann's `ONCE phone 1 POST tea at
// three?`: first as it was logged, and then in the next start's checkpoint.
const logged_before_replies: List<Text> = [
  "c1f4615062373930336661393134353934316339",
  "c59dab437465610143616e6ec1a0734961742074687265653f82766b83a6014570686f6e65",
]

const kept_before_replies: List<Text> = [
  "c1f4615062373930336661393134353934316339",
  "c1f4615037613633356263366236333037666534",
  "c438af4374656101c1162c82d8f32cf54961742074687265653f43616e6e01",
  "c2a55883870583a626cb437465614570686f6e6543616e6e83503bd85d766bc0a0730101",
]

test "data from before there were replies opens, and its message can be answered" {
  records = each(logged_before_replies, kept_before_replies)
  answer = "POSTED tea 2 ann [re 1 ann: at three?] or four\n"
  with_server(() => {
    start_on_records(records)
    sign_in("ann")
    expect send("ann", "JOIN tea 1 b7903fa9145941c9\n") == "OK 1\n"
    expect send("ann", "ONCE phone 1 POST tea at three?\n") == "OK 1 again\n"
    expect send("ann", "ONCE phone 2 REPLY tea 1 or four\n") == "OK 2\n{answer}"
    for how in [Stop.kill, Stop.sigterm] {
      restart(how)
      expect visit("ann", "JOIN tea 1") == "OK 2\n{answer}"
    }
  })
}
