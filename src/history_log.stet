// The log that keeps the history on disk: its records, and how they're written and synced.
part of history

// The log begins with a checkpoint, which has every start's mark, each room's entries as they
// stood, and then each sender's receipts and last cancel. So it has no text that was edited away or
// deleted. The log goes on with the starts, changes and cancels since.
type Record =
  | entry(room: Text, id: Int, entry: Entry)  // Only in checkpoints from before there were marks.
  | change(room: Text, id: Int, member: Text, action: Action)
  | start(mark: Mark)
  | kept(room: Text, id: Int, entry: Entry, made_by: Start)
  // A change and its number share a record, so that a crash can't keep one without the other.
  | numbered(room: Text, id: Int, member: Text, action: Action, label: Label)
  | receipt(sender: Sender, receipt: Receipt)
  | cancel(sender: Sender, number: Number)

Record is Bytes

fn change_record(name: Str, id: Int, member: Str, action: Action, label: Label?) -> Record {
  named = label else return :change(name, id, member, action)
  :numbered(name, id, member, action, named)
}

// Opens the log in `folder`, and replays it into `rooms`.
pub fn open_log(folder: Path, edit rooms: Rooms) -> wal.Writer {
  wal.open(folder, "history", record => rooms.replay(record))
}

fn write(record: Record) fails Refusal {
  _ = wal.write(bytes.encode(record)) catch e {
    log_limit.log(:disk_writes, :error, "can't write to the log", [("cause", "{e}")])
    fail Refusal.not_saved
  }
}

// Waits until every change so far would survive a power failure, even during a shutdown. Returns
// false if the disk fails or hangs, and then the latest changes may or may not survive.
pub fn wait_until_saved() -> Bool {
  claim before wal.wait_synced(record) {
    any wal.last_seq() returned newest { record == newest }
  }

  tasks.uncanceled(forever, () => wal.wait_synced(wal.last_seq()))
}

// Syncs the log and makes its checkpoints until it's canceled, and then closes it.
pub fn run_log_writer() {
  wal.run_writer(
    checkpoint => {
      History.dump(checkpoint)
      true
    },
    record => bytes.try_decode<Record>(record) is not none,
  )
}
