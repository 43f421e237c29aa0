// Rebuilds the history from the log's records, as the server starts.
part of history

// Returns false if the bytes aren't a record that follows from the ones before it.
fn Rooms.replay(edit self, saved: [u8]) -> Bool {
  claim if bytes.try_decode<Record>(saved) is some(record) {
    result == (old self).is_followed_by(record) and (not result or @is_after(old self, record))
  } else {
    not result
  }

  match bytes.try_decode<Record>(saved) else return false {
    :entry(name, id, entry) => @load_entry(name, id, entry, made_by: 0)
    :kept(name, id, entry, made_by) => @load_entry(name, id, entry, made_by)
    :change(name, id, member, action) => {
      (@apply(name, member, action, none) catch _ { return false }) == id
    }
    :numbered(name, id, member, action, label) => {
      (@apply(name, member, action, label) catch _ { return false }) == id
    }
    :receipt(sender, receipt) => @load_receipt(sender, receipt)
    :cancel(sender, number) => @load_cancel(sender, number)
    :start(mark) => {
      @marks.push(mark)
      true
    }
  }
}

fn Rooms.load_entry(edit self, name: Str, id: Int, take entry: Entry, made_by: Start) -> Bool {
  if made_by > @marks.size { return false }
  edit loaded = @by_name.get_or_insert(name, Room.new())
  loaded.load_entry(entry, made_by) and loaded.last_id() == id
}

fn Rooms.load_receipt(edit self, sender: Sender, receipt: Receipt) -> Bool {
  if not @ledger(sender).is_open(receipt.number) { return false }
  if not (1 <= receipt.id <= @last_id(sender.room)) { return false }
  @ledgers.get_or_insert(sender, Ledger.new()).record(receipt)
  true
}

fn Rooms.load_cancel(edit self, sender: Sender, number: Number) -> Bool {
  if not @ledger(sender).is_open(number) { return false }
  @ledgers.get_or_insert(sender, Ledger.new()).cancel(number)
  true
}
