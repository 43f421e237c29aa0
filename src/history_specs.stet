// What the history's claims are stated in. None of this runs. It looks like the code that it
// checks, and has to stay separate from it, so that a slip in either one fails a proof.
part of history

// ## What a record does

// A record has to have its room's next id, be something that the room allows, and not come from
// a start that's yet to be logged. A number has to be open, and a receipt be for a change that's
// there.
spec fn Rooms.is_followed_by(self, record: Record) -> Bool {
  match record {
    :entry(name, id, entry) => id == @room(name).entries.size + 1 and @room(name).can_hold(entry)
    :kept(name, id, entry, made_by) =>
      id == @room(name).entries.size + 1 and @room(name).can_hold(entry) and made_by <= @marks.size
    :change(name, id, member, action) =>
      id == @room(name).entries.size + 1 and @room(name).allows(member, action)
    :numbered(name, id, member, action, label) => id == @room(name).entries.size + 1
      and @room(name).allows(member, action)
      and @is_open(name, member, label)
    :receipt(sender, receipt) =>
      @ledger(sender).is_open(receipt.number) and 1 <= receipt.id <= @room(sender.room).entries.size
    :cancel(sender, number) => @ledger(sender).is_open(number)
    :start(_) => true
  }
}

// Whether these rooms are `before` with the record added, and no other difference.
spec fn Rooms.is_after(self, before: Rooms, record: Record) -> Bool {
  if record is not :start(_) and @marks != before.marks { return false }
  if record is :start(_) | :entry(_, _, _) | :kept(_, _, _, _)
      and not identical(@ledgers, before.ledgers) {
    return false
  }

  match record {
    :start(mark) => @marks == before.marks + [mark] and identical(@by_name, before.by_name)
    :entry(name, _, entry) => @has_loaded(before, name, entry, made_by: 0)
    :kept(name, _, entry, made_by) => @has_loaded(before, name, entry, made_by)
    :change(name, id, member, action) => @has_changed(before, name, member, action)
      and @has_noted(before, name, id, member, action, none)
    :numbered(name, id, member, action, label) => @has_changed(before, name, member, action)
      and @has_noted(before, name, id, member, action, label)
    :receipt(sender, receipt) => @ledger(sender).gained(receipt, before.ledger(sender))
      and @differs_only_for(before, sender)
      and identical(@by_name, before.by_name)
    :cancel(sender, number) => @ledger(sender).has_canceled(number, before.ledger(sender))
      and @differs_only_for(before, sender)
      and identical(@by_name, before.by_name)
  }
}

spec fn Rooms.has_changed(self, before: Rooms, name: Str, member: Str, action: Action) -> Bool {
  before.room(name).allows(member, action)
    and @room(name).entries == before.room(name).entries_after(member, action)
    and @room(name).gained(@marks.size, before.room(name))
    and @differs_only_in(before, name)
}

// Whether the ledgers are `before`'s, with a receipt for this change if it has a label.
spec fn Rooms.has_noted(
  self,
  before: Rooms,
  name: Str,
  id: Int,
  member: Str,
  action: Action,
  label: Label?,
) -> Bool {
  named = label else return identical(@ledgers, before.ledgers)
  sender = named.sender(name, member)
  @differs_only_for(before, sender)
    and @ledger(sender)
      .gained(Receipt { number: named.number, id, kind: kind_of(action) }, before.ledger(sender))
}

spec fn Rooms.has_loaded(self, before: Rooms, name: Str, entry: Entry, made_by: Start) -> Bool {
  @room(name).entries == before.room(name).entries + [entry]
    and @room(name).gained(made_by, before.room(name))
    and @differs_only_in(before, name)
}

spec fn Rooms.differs_only_in(self, before: Rooms, name: Str) -> Bool {
  every other: Text { other == name or @room(other) == before.room(other) }
}

spec fn Rooms.differs_only_for(self, before: Rooms, sender: Sender) -> Bool {
  every other: Sender { other == sender or @ledger(other) == before.ledger(other) }
}

// ## What a checkpoint holds

// Each mark, and then each entry of the first `count` rooms, in order.
spec fn Rooms.checkpoint_records(self, count: Int) -> [Record] {
  require 0 <= count <= @by_name.size

  if count == 0 { return @marks.map(mark => Record.start(mark)) }
  last_room = @by_name.entry_list()[count - 1]
  @checkpoint_records(count - 1) + room_records(last_room.key, last_room.value)
}

spec fn room_records(name: Text, saved: Room) -> [Record] {
  range_list(0, saved.entries.size)
    .map(index => Record.kept(name, index + 1, saved.entries[index], saved.made_by[index]))
}

// The receipts and then the last cancel of each of the first `count` senders, in order.
spec fn Rooms.ledger_records(self, count: Int) -> [Record] {
  require 0 <= count <= @ledgers.size

  if count == 0 { return [] }
  last_ledger = @ledgers.entry_list()[count - 1]
  @ledger_records(count - 1) + sender_records(last_ledger.key, last_ledger.value)
}

spec fn sender_records(sender: Sender, saved: Ledger) -> [Record] {
  receipts = saved.receipts.map(receipt => Record.receipt(sender, receipt))
  if saved.last_cancel() is some(number) {
    receipts + [Record.cancel(sender, number)]
  } else {
    receipts
  }
}
