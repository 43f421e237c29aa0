// Every room's history, which is held in memory and logged to disk. A room comes into being with
// its first post. This file has the rules for changes, cancels and marks.
import bytes { Bytes }
import tasks
import server/config
import server/wal
import ./feed { Change, Feed }
import ./ledger { Label, Ledger, Number, Receipt, Sender, Standing, kind_of }
import ./log_limit
import ./marks { Mark, Start }
import ./refusal { Refusal }
import ./room { Action, Entry, Room }

part history_log, history_replay, history_checkpoint, history_specs, history_proofs

const empty_room = Room.new()
const empty_ledger = Ledger.new()

pub shared port History = Rooms { save_mark, commit, cancel, last_id, resume, next_change, dump }

pub type Rooms {
  by_name: Map<Text, Room> = Map(),
  ledgers: Map<Sender, Ledger> = Map(),
  marks: List<Mark> = [],  // The starts that the data descends from, oldest first.
  own_mark: Mark,  // The running start's, which is the last of `marks` once the log has taken it.
}
  // No change is from a start whose mark is still to come.
  claim every _, held in @by_name {
    every start in held.made_by { start <= @marks.size }
  }

  // Nothing makes a room forget an id, which would then be used again.
  claim every method {
    every kept: Text {
      @room(kept).entries.size >= (old self).room(kept).entries.size
    }
  }

  // A receipt is for a change that its room has.
  claim every sender, kept in @ledgers {
    every receipt in kept.receipts { 1 <= receipt.id <= @room(sender.room).entries.size }
  }

  // Nothing forgets a receipt or a cancel, or makes a receipt for a number that was settled.
  claim every method {
    every sender: Sender { @ledger(sender).follows((old self).ledger(sender)) }
  }

  // While the server runs, nobody who could resume has to start over, and no new change passes for
  // one that another start showed.
  claim every method except [replay, load_entry, apply] {
    every name: Text, seen: Size, mark: Mark {
      if mark == @own_mark {
        @is_unchanged(name, seen, mark) or not (old self).is_unchanged(name, seen, mark)
      } else {
        @is_unchanged(name, seen, mark) == (old self).is_unchanged(name, seen, mark)
      }
    }
  }

pub fn Rooms.new(take own_mark: Mark) -> Rooms { Rooms { own_mark } }

fn Rooms.room(self, name: Str) -> read Room {
  claim if @by_name.get(name) is some(found) { result == found } else { result.entries.size == 0 }

  @by_name.get(name) else empty_room
}

fn Rooms.ledger(self, sender: Sender) -> read Ledger {
  claim if @ledgers.get(sender) is some(found) {
    result == found
  } else {
    result.receipts.size == 0 and result.highest == 0
  }

  @ledgers.get(sender) else empty_ledger
}

fn Rooms.standing(self, name: Str, member: Str, label: Label) -> Standing {
  @ledger(label.sender(name, member)).standing(label.number)
}

// Whether a change may still be made under this label. One with no label always may.
fn Rooms.is_open(self, name: Str, member: Str, label: Label?) -> Bool {
  named = label else return true
  @ledger(named.sender(name, member)).is_open(named.number)
}

fn Rooms.has_saved_mark(self) -> Bool { @marks.last() == @own_mark }

// Returns the running start's mark, which it logs if it hasn't yet. As with a change, nobody may
// hear of it until `wait_until_saved` has returned true.
pub fn Rooms.save_mark(edit self) -> Mark fails Refusal {
  // A mark is only given out once the log has taken it, and is only refused for want of disk.
  claim if succeeds { result == @own_mark and @has_saved_mark() }
  claim fails == (wal.write failed _)
  claim before wal.write(record) { bytes.spells(record, Record.start(old @own_mark)) }
  claim wal.write.calls.size == if (old self).has_saved_mark() { 0 } else { 1 }
  claim @marks == if wal.write returned _ { old @marks + [@own_mark] } else { old @marks }
  claim identical(@by_name, old @by_name) and @own_mark == old @own_mark
  claim identical(@ledgers, old @ledgers)

  @log_start()
  @own_mark
}

fn Rooms.log_start(edit self) fails Refusal {
  if @has_saved_mark() { return }
  write(:start(@own_mark))
  @marks.push(@own_mark)
}

pub type Outcome = made(id: Int) | again(id: Int)

// Takes a member's action, unless its number has made a change already. A crash can still undo
// either change, so nobody may hear of it until `wait_until_saved` has returned true.
pub fn Rooms.commit(edit self, name: Str, member: Str, action: Action, label: Label?) -> Outcome
    fails Refusal {
  // A repeat gets its first id and changes nothing, whatever the disk, the memory or the room is
  // like.
  spec standing = if label is some(named) {
    (old self).standing(name, member, named)
  } else {
    Standing.open
  }

  claim if standing is :made(receipt) {
    identical(self, old self)
      and wal.write never called
      and if receipt.kind == kind_of(action) {
        succeeds and result == :again(receipt.id)
      } else {
        fails Refusal.number_reused
      }
  }

  // A late change does nothing.
  claim if standing is :overtaken {
    fails Refusal.overtaken and identical(self, old self) and wal.write never called
  }

  // Any other is tried once, as it was asked for.
  claim before Rooms.make_change(_, room, author, asked, named) {
    room == name and author == member and asked == action and named == label
  }

  claim Rooms.make_change.calls.size <= 1
  claim never uses wal.write except [Rooms.make_change]
  claim if standing is :open {
    Rooms.make_change failed _
      or (succeeds and any Rooms.make_change returned id { result == :made(id) })
  }

  // Nothing else is done, except that this start's mark may be saved.
  claim if succeeds and result is :made(id) {
    standing is :open
      and id == (old self).room(name).entries.size + 1
      and @has_saved_mark()
      and @has_changed(old self, name, member, action)
      and @has_noted(old self, name, id, member, action, label)
  } else {
    identical(@by_name, old @by_name) and identical(@ledgers, old @ledgers)
  }

  claim @own_mark == old @own_mark
  claim @marks
    == if @has_saved_mark() and not (old self).has_saved_mark() {
      old @marks + [@own_mark]
    } else {
      old @marks
    }

  // Once a number has been answered with an id, it stands for that change.
  claim if succeeds and label is some(named) and result is :made(id) | :again(id) {
    @standing(name, member, named)
      == :made(Receipt { number: named.number, id, kind: kind_of(action) })
  }

  if label is some(named) and @standing(name, member, named) is :made(receipt) {
    if receipt.kind != kind_of(action) { fail Refusal.number_reused }
    return :again(receipt.id)
  }

  :made(@make_change(name, member, action, label))
}

// Returns the id of the change.
fn Rooms.make_change(edit self, name: Str, member: Str, action: Action, label: Label?) -> Int
    fails Refusal {
  // The action is taken in the room named, as the member named, and no other room changes.
  spec before = (old self).room(name)
  claim if succeeds {
    before.allows(member, action) and result == before.entries.size + 1
  }

  claim if succeeds { @room(name).entries == before.entries_after(member, action) }
  claim if succeeds {
    @has_saved_mark() and @room(name).gained(@marks.size, before)
  }

  claim @differs_only_in(old self, name)
  claim if fails {
    identical(@by_name, old @by_name) and identical(@ledgers, old @ledgers)
  }

  // Only an open number makes a change, and it's settled by it. Nobody else's numbers are touched.
  claim if succeeds {
    (old self).is_open(name, member, label)
      and @has_noted(old self, name, result, member, action, label)
  }

  claim if not (old self).is_open(name, member, label) {
    fails Refusal.overtaken and identical(self, old self) and wal.write never called
  }

  // What the room allows is only refused for its number, or for want of disk or memory, and a
  // deletion never for want of memory.
  claim if fails and before.allows(member, action) and (old self).is_open(name, member, label) {
    if fails Refusal.full {
      action is not :delete(_) and config.has_memory_for_growth returned false
    } else {
      fails Refusal.not_saved and wal.write failed _
    }
  }

  // A change is made only once the log has taken it. The log takes nothing else, except that this
  // start's mark goes first if it isn't there yet.
  spec mark_writes = if (old self).has_saved_mark() { 0 } else { 1 }
  claim before Room.apply(_, _, _) {
    wal.write.calls.size == mark_writes + 1 and wal.write never failed _
  }

  claim before wal.write(record) {
    if wal.write.calls.size < mark_writes {
      bytes.spells(record, Record.start(old @own_mark))
    } else {
      bytes.spells(record, change_record(name, before.entries.size + 1, member, action, label))
    }
  }

  claim wal.write.calls.size <= mark_writes + 1
  claim succeeds == (wal.write.calls.size == mark_writes + 1 and wal.write never failed _)

  if not @is_open(name, member, label) { fail Refusal.overtaken }
  @room(name).check(member, action)
  if action is not :delete(_) and not config.has_memory_for_growth() { fail Refusal.full }

  // Without the mark before it, a replay would take the change for the last start's.
  @log_start()
  write(change_record(name, @last_id(name) + 1, member, action, label))
  @apply(name, member, action, label) catch _ { panic("the action was checked above") }
}

fn Rooms.apply(edit self, name: Str, member: Str, action: Action, label: Label?) -> Int
    fails Refusal {
  if not @is_open(name, member, label) { fail Refusal.overtaken }
  start = Start.of(@marks.size) else panic("no server is started 2^32 times")
  id = @by_name.get_or_insert(name, Room.new()).apply(member, action, start)
  if label is some(named) {
    receipt = Receipt { number: named.number, id, kind: kind_of(action) }
    @ledgers.get_or_insert(named.sender(name, member), Ledger.new()).record(receipt)
  }

  id
}

// Makes sure that a number makes no change from now on, and returns the id of the one that it has
// already made, if any. As with a change, the answer has to wait for `wait_until_saved`.
pub fn Rooms.cancel(edit self, name: Str, member: Str, label: Label) -> Int? fails Refusal {
  // A settled number is answered as it stands, whatever the disk or the memory is like.
  spec standing = (old self).standing(name, member, label)
  claim match standing {
    :made(receipt) => succeeds and result == receipt.id
    :overtaken => succeeds and result is none
    :open => fails or result is none
  }

  claim if fails or standing is not :open { identical(self, old self) }

  // After "canceled", the number hasn't made a change and can't. No room or other sender is
  // touched.
  claim if succeeds and result is none { @standing(name, member, label) is :overtaken }
  claim if succeeds and standing is :open {
    @is_after(old self, Record.cancel(label.sender(name, member), label.number))
  }

  // A new cancel only counts once the log has taken it, and is only refused for want of disk or
  // memory.
  claim before wal.write(record) {
    config.has_memory_for_growth returned true
      and bytes.spells(record, Record.cancel(label.sender(name, member), label.number))
  }

  claim wal.write.calls.size <= 1
  claim (wal.write returned _) == (succeeds and standing is :open)
  claim if fails {
    if fails Refusal.full {
      config.has_memory_for_growth returned false
    } else {
      fails Refusal.not_saved and wal.write failed _
    }
  }

  match @standing(name, member, label) {
    :made(receipt) => receipt.id
    :overtaken => none
    :open => {
      if not config.has_memory_for_growth() { fail Refusal.full }
      sender = label.sender(name, member)
      write(:cancel(sender, label.number))
      @ledgers.get_or_insert(sender, Ledger.new()).cancel(label.number)
      none
    }
  }
}

pub fn Rooms.last_id(self, name: Str) -> Size {
  claim result == @room(name).entries.size

  @room(name).last_id()
}

// Whether the room's changes up to `seen` are the ones that the start with this mark showed.
fn Rooms.is_unchanged(self, name: Str, seen: Size, mark: Mark) -> Bool {
  // Id 0 needs no history, an unknown mark covers nothing else, and the latest covers every id.
  claim if not @marks.has(mark) or seen == 0 { result == (seen == 0) }
  claim if @marks.last() == mark { result == (seen <= @room(name).entries.size) }

  index = @marks.find_last_where(saved => saved == mark) else return seen == 0
  @room(name).had_reached(seen, start: index + 1)
}

pub fn Rooms.resume(self, name: Str, seen: Size, mark: Mark?) -> Feed fails Refusal {
  claim if mark is some(named) {
    if @is_unchanged(name, seen, named) { succeeds } else { fails Refusal.history_changed }
  } else {
    succeeds == (seen <= @room(name).entries.size)
  }

  claim if succeeds { result.seen == seen and seen <= @room(name).entries.size }

  if mark is some(named) and not @is_unchanged(name, seen, named) { fail Refusal.history_changed }
  feed.resume(@room(name), seen)
}

pub fn Rooms.next_change(self, name: Str, edit place: Feed) -> Change? {
  claim (result is none) == (old place.seen >= @room(name).entries.size)
  claim if result is some(change) {
    place.seen == old place.seen + 1 and change.id == place.seen and change.is_in(@room(name))
  } else {
    place.seen == old place.seen
  }

  place.next(@room(name))
}
