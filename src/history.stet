// Every room's history, which is held in memory and logged to disk. A room comes into being with
// its first post.
import bytes { Bytes }
import tasks
import server/config
import server/wal
import ./feed { Change, Feed }
import ./ledger { Label, Ledger, Number, Receipt, Sender, Standing, kind_of }
import ./log_limit
import ./marks { Mark, Start }
import ./refusal { Refusal }
import ./room { Action, Entry, Room }

part history_specs, history_proofs

const empty_room = Room.new()
const empty_ledger = Ledger.new()

pub shared port History = Rooms { save_mark, commit, cancel, last_id, resume, next_change, dump }

// The log begins with a checkpoint, which has every start's mark, each room's entries as
// they stood, and then each sender's receipts and last cancel. It goes on with the starts and
// changes since. So a checkpoint erases the text that was edited away or deleted.
type Record =
  | entry(room: Text, id: Int, entry: Entry)  // Only in checkpoints from before there were marks.
  | change(room: Text, id: Int, member: Text, action: Action)
  | start(mark: Mark)
  | kept(room: Text, id: Int, entry: Entry, made_by: Start)
  // A change and its number share a record, so that a crash can't keep one without the other.
  | numbered(room: Text, id: Int, member: Text, action: Action, label: Label)
  | receipt(sender: Sender, receipt: Receipt)
  | cancel(sender: Sender, number: Number)

Record is Bytes

fn change_record(name: Str, id: Int, member: Str, action: Action, label: Label?) -> Record {
  named = label else return :change(name, id, member, action)
  :numbered(name, id, member, action, named)
}

pub type Rooms {
  by_name: Map<Text, Room> = Map(),
  ledgers: Map<Sender, Ledger> = Map(),
  marks: List<Mark> = [],  // The starts that the data descends from, oldest first.
  own_mark: Mark,  // The running start's, which is the last of `marks` once the log has taken it.
}
  // No change is from a start whose mark is still to come.
  claim every _, held in @by_name {
    every start in held.made_by { start <= @marks.size }
  }

  // Nothing makes a room forget an id, which would then be used again.
  claim every method {
    every kept: Text {
      @room(kept).entries.size >= (old self).room(kept).entries.size
    }
  }

  // A receipt is for a change that its room has.
  claim every sender, kept in @ledgers {
    every receipt in kept.receipts { 1 <= receipt.id <= @room(sender.room).entries.size }
  }

  // Nothing forgets a receipt or a cancel, or makes a receipt for a number that was settled.
  claim every method {
    every sender: Sender { @ledger(sender).follows((old self).ledger(sender)) }
  }

  // While the server runs, nobody who could resume has to start over, and no new change passes for
  // one that another start showed.
  claim every method except [replay, restore, apply] {
    every name: Text, seen: Size, mark: Mark {
      if mark == @own_mark {
        @is_unchanged(name, seen, mark) or not (old self).is_unchanged(name, seen, mark)
      } else {
        @is_unchanged(name, seen, mark) == (old self).is_unchanged(name, seen, mark)
      }
    }
  }

pub fn Rooms.new(take own_mark: Mark) -> Rooms { Rooms { own_mark } }

fn Rooms.room(self, name: Str) -> read Room {
  claim if @by_name.get(name) is some(found) { result == found } else { result.entries.size == 0 }

  @by_name.get(name) else empty_room
}

fn Rooms.ledger(self, sender: Sender) -> read Ledger {
  claim if @ledgers.get(sender) is some(found) {
    result == found
  } else {
    result.receipts.size == 0 and result.highest == 0
  }

  @ledgers.get(sender) else empty_ledger
}

fn Rooms.standing(self, name: Str, member: Str, label: Label) -> Standing {
  @ledger(label.sender(name, member)).standing(label.number)
}

// Whether a change may still be made under this label. One with no label always may.
fn Rooms.is_open(self, name: Str, member: Str, label: Label?) -> Bool {
  named = label else return true
  @ledger(named.sender(name, member)).is_open(named.number)
}

fn Rooms.has_saved_mark(self) -> Bool { @marks.last() == @own_mark }

// Returns the running start's mark, which it logs if it hasn't yet. As with a change, nobody may
// hear of it until `wait_until_saved` has returned true.
pub fn Rooms.save_mark(edit self) -> Mark fails Refusal {
  // A mark is only given out once the log has taken it, and is only refused for want of disk.
  claim if succeeds { result == @own_mark and @has_saved_mark() }
  claim fails == (wal.write failed _)
  claim before wal.write(record) { bytes.spells(record, Record.start(old @own_mark)) }
  claim wal.write.calls.size == if (old self).has_saved_mark() { 0 } else { 1 }
  claim @marks == if wal.write returned _ { old @marks + [@own_mark] } else { old @marks }
  claim identical(@by_name, old @by_name) and @own_mark == old @own_mark
  claim identical(@ledgers, old @ledgers)

  @log_start()
  @own_mark
}

fn Rooms.log_start(edit self) fails Refusal {
  if @has_saved_mark() { return }
  write(:start(@own_mark))
  @marks.push(@own_mark)
}

pub type Outcome = made(id: Int) | again(id: Int)

// Takes a member's action, unless its number has made a change already. A crash can still undo
// either change, so nobody may hear of it until `wait_until_saved` has returned true.
pub fn Rooms.commit(edit self, name: Str, member: Str, action: Action, label: Label?) -> Outcome
    fails Refusal {
  // A repeat gets its first id and changes nothing, whatever the disk, the memory or the room is
  // like.
  spec standing = if label is some(named) {
    (old self).standing(name, member, named)
  } else {
    Standing.open
  }

  claim if standing is :made(receipt) {
    identical(self, old self)
      and wal.write never called
      and if receipt.kind == kind_of(action) {
        succeeds and result == :again(receipt.id)
      } else {
        fails Refusal.number_reused
      }
  }

  // A late change does nothing.
  claim if standing is :overtaken {
    fails Refusal.overtaken and identical(self, old self) and wal.write never called
  }

  // Any other is tried once, as it was asked for.
  claim before Rooms.make_change(_, room, author, asked, named) {
    room == name and author == member and asked == action and named == label
  }

  claim Rooms.make_change.calls.size <= 1
  claim never uses wal.write except [Rooms.make_change]
  claim if standing is :open {
    Rooms.make_change failed _
      or (succeeds and any Rooms.make_change returned id { result == :made(id) })
  }

  // Nothing else is done, except that this start's mark may be saved.
  claim if succeeds and result is :made(id) {
    standing is :open
      and id == (old self).room(name).entries.size + 1
      and @has_saved_mark()
      and @has_changed(old self, name, member, action)
      and @has_noted(old self, name, id, member, action, label)
  } else {
    identical(@by_name, old @by_name) and identical(@ledgers, old @ledgers)
  }

  claim @own_mark == old @own_mark
  claim @marks
    == if @has_saved_mark() and not (old self).has_saved_mark() {
      old @marks + [@own_mark]
    } else {
      old @marks
    }

  // Once a number has been answered with an id, it stands for that change.
  claim if succeeds and label is some(named) and result is :made(id) | :again(id) {
    @standing(name, member, named)
      == :made(Receipt { number: named.number, id, kind: kind_of(action) })
  }

  if label is some(named) and @standing(name, member, named) is :made(receipt) {
    if receipt.kind != kind_of(action) { fail Refusal.number_reused }
    return :again(receipt.id)
  }

  :made(@make_change(name, member, action, label))
}

// Returns the id of the change.
fn Rooms.make_change(edit self, name: Str, member: Str, action: Action, label: Label?) -> Int
    fails Refusal {
  // The action is taken in the room named, as the member named, and no other room changes.
  spec before = (old self).room(name)
  claim if succeeds {
    before.allows(member, action) and result == before.entries.size + 1
  }

  claim if succeeds { @room(name).entries == before.entries_after(member, action) }
  claim if succeeds {
    @has_saved_mark() and @room(name).gained(@marks.size, before)
  }

  claim @differs_only_in(old self, name)
  claim if fails {
    identical(@by_name, old @by_name) and identical(@ledgers, old @ledgers)
  }

  // Only an open number makes a change, and it's settled by it. Nobody else's numbers are touched.
  claim if succeeds {
    (old self).is_open(name, member, label)
      and @has_noted(old self, name, result, member, action, label)
  }

  claim if not (old self).is_open(name, member, label) {
    fails Refusal.overtaken and identical(self, old self) and wal.write never called
  }

  // What the room allows is only refused for its number, or for want of disk or memory, and a
  // deletion never for want of memory.
  claim if fails and before.allows(member, action) and (old self).is_open(name, member, label) {
    if fails Refusal.full {
      action is not :delete(_) and config.has_memory_for_growth returned false
    } else {
      fails Refusal.not_saved and wal.write failed _
    }
  }

  // A change is made only once the log has taken it. The log takes nothing else, except that this
  // start's mark goes first if it isn't there yet.
  spec mark_writes = if (old self).has_saved_mark() { 0 } else { 1 }
  claim before Room.apply(_, _, _) {
    wal.write.calls.size == mark_writes + 1 and wal.write never failed _
  }

  claim before wal.write(record) {
    if wal.write.calls.size < mark_writes {
      bytes.spells(record, Record.start(old @own_mark))
    } else {
      bytes.spells(record, change_record(name, before.entries.size + 1, member, action, label))
    }
  }

  claim wal.write.calls.size <= mark_writes + 1
  claim succeeds == (wal.write.calls.size == mark_writes + 1 and wal.write never failed _)

  if not @is_open(name, member, label) { fail Refusal.overtaken }
  @room(name).check(member, action)
  if action is not :delete(_) and not config.has_memory_for_growth() { fail Refusal.full }

  // Without the mark before it, a replay would take the change for the last start's.
  @log_start()
  write(change_record(name, @last_id(name) + 1, member, action, label))
  @apply(name, member, action, label) catch _ { panic("the action was checked above") }
}

fn Rooms.apply(edit self, name: Str, member: Str, action: Action, label: Label?) -> Int
    fails Refusal {
  if not @is_open(name, member, label) { fail Refusal.overtaken }
  start = Start.of(@marks.size) else panic("no server is started 2^32 times")
  id = @by_name.get_or_insert(name, Room.new()).apply(member, action, start)
  if label is some(named) {
    receipt = Receipt { number: named.number, id, kind: kind_of(action) }
    @ledgers.get_or_insert(named.sender(name, member), Ledger.new()).record(receipt)
  }

  id
}

// Makes sure that a number makes no change from now on, and returns the id of the one that it has
// already made, if any. As with a change, the answer has to wait for `wait_until_saved`.
pub fn Rooms.cancel(edit self, name: Str, member: Str, label: Label) -> Int? fails Refusal {
  // A settled number is answered as it stands, whatever the disk or the memory is like.
  spec standing = (old self).standing(name, member, label)
  claim match standing {
    :made(receipt) => succeeds and result == receipt.id
    :overtaken => succeeds and result is none
    :open => fails or result is none
  }

  claim if fails or standing is not :open { identical(self, old self) }

  // After "canceled", the number hasn't made a change and can't. No room or other sender is
  // touched.
  claim if succeeds and result is none { @standing(name, member, label) is :overtaken }
  claim if succeeds and standing is :open {
    @is_after(old self, Record.cancel(label.sender(name, member), label.number))
  }

  // A new cancel only counts once the log has taken it, and is only refused for want of disk or
  // memory.
  claim before wal.write(record) {
    config.has_memory_for_growth returned true
      and bytes.spells(record, Record.cancel(label.sender(name, member), label.number))
  }

  claim wal.write.calls.size <= 1
  claim (wal.write returned _) == (succeeds and standing is :open)
  claim if fails {
    if fails Refusal.full {
      config.has_memory_for_growth returned false
    } else {
      fails Refusal.not_saved and wal.write failed _
    }
  }

  match @standing(name, member, label) {
    :made(receipt) => receipt.id
    :overtaken => none
    :open => {
      if not config.has_memory_for_growth() { fail Refusal.full }
      sender = label.sender(name, member)
      write(:cancel(sender, label.number))
      @ledgers.get_or_insert(sender, Ledger.new()).cancel(label.number)
      none
    }
  }
}

pub fn Rooms.last_id(self, name: Str) -> Size {
  claim result == @room(name).entries.size

  @room(name).last_id()
}

// Whether the room's changes up to `seen` are the ones that the start with this mark showed.
fn Rooms.is_unchanged(self, name: Str, seen: Size, mark: Mark) -> Bool {
  // Id 0 needs no history, an unknown mark covers nothing else, and the latest covers every id.
  claim if not @marks.has(mark) or seen == 0 { result == (seen == 0) }
  claim if @marks.last() == mark { result == (seen <= @room(name).entries.size) }

  index = @marks.find_last_where(saved => saved == mark) else return seen == 0
  @room(name).had_reached(seen, start: index + 1)
}

pub fn Rooms.resume(self, name: Str, seen: Size, mark: Mark?) -> Feed fails Refusal {
  claim if mark is some(named) {
    if @is_unchanged(name, seen, named) { succeeds } else { fails Refusal.history_changed }
  } else {
    succeeds == (seen <= @room(name).entries.size)
  }

  claim if succeeds { result.seen == seen and seen <= @room(name).entries.size }

  if mark is some(named) and not @is_unchanged(name, seen, named) { fail Refusal.history_changed }
  feed.resume(@room(name), seen)
}

pub fn Rooms.next_change(self, name: Str, edit place: Feed) -> Change? {
  claim (result is none) == (old place.seen >= @room(name).entries.size)
  claim if result is some(change) {
    place.seen == old place.seen + 1 and change.id == place.seen and change.is_in(@room(name))
  } else {
    place.seen == old place.seen
  }

  place.next(@room(name))
}

// ## The log

// Opens the log in `folder`, and replays it into `rooms`.
pub fn open_log(folder: Path, edit rooms: Rooms) -> wal.Writer {
  wal.open(folder, "history", record => rooms.replay(record))
}

fn write(record: Record) fails Refusal {
  _ = wal.write(bytes.encode(record)) catch e {
    log_limit.log(:disk_writes, :error, "can't write to the log", [("cause", "{e}")])
    fail Refusal.not_saved
  }
}

// Returns false if the bytes aren't a record that follows from the ones before it.
fn Rooms.replay(edit self, saved: [u8]) -> Bool {
  claim if bytes.try_decode<Record>(saved) is some(record) {
    result == (old self).is_followed_by(record) and (not result or @is_after(old self, record))
  } else {
    not result
  }

  match bytes.try_decode<Record>(saved) else return false {
    :entry(name, id, entry) => @restore(name, id, entry, made_by: 0)
    :kept(name, id, entry, made_by) => @restore(name, id, entry, made_by)
    :change(name, id, member, action) => {
      (@apply(name, member, action, none) catch _ { return false }) == id
    }
    :numbered(name, id, member, action, label) => {
      (@apply(name, member, action, label) catch _ { return false }) == id
    }
    :receipt(sender, receipt) => @restore_receipt(sender, receipt)
    :cancel(sender, number) => @restore_cancel(sender, number)
    :start(mark) => {
      @marks.push(mark)
      true
    }
  }
}

fn Rooms.restore(edit self, name: Str, id: Int, take entry: Entry, made_by: Start) -> Bool {
  if made_by > @marks.size { return false }
  edit restored = @by_name.get_or_insert(name, Room.new())
  restored.restore(entry, made_by) and restored.last_id() == id
}

fn Rooms.restore_receipt(edit self, sender: Sender, receipt: Receipt) -> Bool {
  if not @ledger(sender).is_open(receipt.number) { return false }
  if not (1 <= receipt.id <= @last_id(sender.room)) { return false }
  @ledgers.get_or_insert(sender, Ledger.new()).record(receipt)
  true
}

fn Rooms.restore_cancel(edit self, sender: Sender, number: Number) -> Bool {
  if not @ledger(sender).is_open(number) { return false }
  @ledgers.get_or_insert(sender, Ledger.new()).cancel(number)
  true
}

// Gives `checkpoint` the records that rebuild every mark, room and ledger.
pub fn Rooms.dump(self, checkpoint: wal.Checkpoint) {
  claim if succeeds {
    Rooms.dump_rooms.calls.size == 1 and Rooms.dump_ledgers.calls.size == 1
  }

  claim before Rooms.dump_ledgers(_, _) { Rooms.dump_rooms returned _ }
  claim never uses wal.Checkpoint.put except [Rooms.dump_rooms, Rooms.dump_ledgers]

  @dump_rooms(checkpoint)
  @dump_ledgers(checkpoint)
}

fn Rooms.dump_rooms(self, checkpoint: wal.Checkpoint) {
  spec records = @checkpoint_records(@by_name.size)
  claim if succeeds { wal.Checkpoint.put.calls.size == records.size }
  claim before wal.Checkpoint.put(_, saved) {
    records.get(wal.Checkpoint.put.calls.size) is some(record) and bytes.spells(saved, record)
  }

  proof later_rooms_come_after(self, 0, @by_name.size)
  for index, mark in @marks {
    invariant wal.Checkpoint.put.calls.size == index

    checkpoint.put(bytes.encode(Record.start(mark)))
  }

  for position in 0..@by_name.size {
    invariant wal.Checkpoint.put.calls.size == @checkpoint_records(position).size

    name = @by_name.key_at(position)
    spec start = @checkpoint_records(position).size
    proof later_rooms_come_after(self, position + 1, @by_name.size)
    saved_room = @by_name.value_at(position)
    for index, entry in saved_room.entries {
      invariant wal.Checkpoint.put.calls.size == start + index

      made_by = saved_room.made_by[index]
      prove records[start + index] == Record.kept(name, index + 1, entry, made_by)
      checkpoint.put(bytes.encode(Record.kept(name, index + 1, entry, made_by)))
    }
  }
}

fn Rooms.dump_ledgers(self, checkpoint: wal.Checkpoint) {
  spec records = @ledger_records(@ledgers.size)
  claim if succeeds { wal.Checkpoint.put.calls.size == records.size }
  claim before wal.Checkpoint.put(_, saved) {
    records.get(wal.Checkpoint.put.calls.size) is some(record) and bytes.spells(saved, record)
  }

  for position in 0..@ledgers.size {
    invariant wal.Checkpoint.put.calls.size == @ledger_records(position).size

    sender = @ledgers.key_at(position)
    spec start = @ledger_records(position).size
    proof later_ledgers_come_after(self, position + 1, @ledgers.size)
    saved_ledger = @ledgers.value_at(position)
    for index, receipt in saved_ledger.receipts {
      invariant wal.Checkpoint.put.calls.size == start + index

      prove records[start + index] == Record.receipt(sender, receipt)
      checkpoint.put(bytes.encode(Record.receipt(sender, receipt)))
    }

    if saved_ledger.last_cancel() is some(number) {
      prove records[start + saved_ledger.receipts.size] == Record.cancel(sender, number)
      checkpoint.put(bytes.encode(Record.cancel(sender, number)))
    }
  }
}

// Syncs the log and makes its checkpoints until it's canceled, and then closes it.
pub fn run_log_writer() {
  wal.run_writer(
    checkpoint => {
      History.dump(checkpoint)
      true
    },
    record => bytes.try_decode<Record>(record) is not none,
  )
}

// Waits until every change so far would survive a power failure, even during a shutdown. Returns
// false if the disk fails or hangs, and then the latest changes may or may not survive.
pub fn wait_until_saved() -> Bool {
  claim before wal.wait_synced(record) {
    any wal.last_seq() returned newest { record == newest }
  }

  tasks.uncanceled(forever, () => wal.wait_synced(wal.last_seq()))
}
