// Writes the history as it stands, as the checkpoint that begins a new log.
part of history

// Gives `checkpoint` the records that rebuild every mark, room and ledger.
pub fn Rooms.dump(self, checkpoint: wal.Checkpoint) {
  claim if succeeds {
    Rooms.dump_rooms.calls.size == 1 and Rooms.dump_ledgers.calls.size == 1
  }

  claim before Rooms.dump_ledgers(_, _) { Rooms.dump_rooms returned _ }
  claim never uses wal.Checkpoint.put except [Rooms.dump_rooms, Rooms.dump_ledgers]

  @dump_rooms(checkpoint)
  @dump_ledgers(checkpoint)
}

fn Rooms.dump_rooms(self, checkpoint: wal.Checkpoint) {
  spec records = @checkpoint_records(@by_name.size)
  claim if succeeds { wal.Checkpoint.put.calls.size == records.size }
  claim before wal.Checkpoint.put(_, saved) {
    records.get(wal.Checkpoint.put.calls.size) is some(record) and bytes.spells(saved, record)
  }

  proof later_rooms_come_after(self, 0, @by_name.size)
  for index, mark in @marks {
    invariant wal.Checkpoint.put.calls.size == index

    checkpoint.put(bytes.encode(Record.start(mark)))
  }

  for position in 0..@by_name.size {
    invariant wal.Checkpoint.put.calls.size == @checkpoint_records(position).size

    name = @by_name.key_at(position)
    spec offset = @checkpoint_records(position).size
    proof later_rooms_come_after(self, position + 1, @by_name.size)
    saved_room = @by_name.value_at(position)
    for index, entry in saved_room.entries {
      invariant wal.Checkpoint.put.calls.size == offset + index

      made_by = saved_room.made_by[index]
      prove records[offset + index] == Record.kept(name, index + 1, entry, made_by)
      checkpoint.put(bytes.encode(Record.kept(name, index + 1, entry, made_by)))
    }
  }
}

fn Rooms.dump_ledgers(self, checkpoint: wal.Checkpoint) {
  spec records = @ledger_records(@ledgers.size)
  claim if succeeds { wal.Checkpoint.put.calls.size == records.size }
  claim before wal.Checkpoint.put(_, saved) {
    records.get(wal.Checkpoint.put.calls.size) is some(record) and bytes.spells(saved, record)
  }

  for position in 0..@ledgers.size {
    invariant wal.Checkpoint.put.calls.size == @ledger_records(position).size

    sender = @ledgers.key_at(position)
    spec offset = @ledger_records(position).size
    proof later_ledgers_come_after(self, position + 1, @ledgers.size)
    saved_ledger = @ledgers.value_at(position)
    for index, receipt in saved_ledger.receipts {
      invariant wal.Checkpoint.put.calls.size == offset + index

      prove records[offset + index] == Record.receipt(sender, receipt)
      checkpoint.put(bytes.encode(Record.receipt(sender, receipt)))
    }

    if saved_ledger.last_cancel() is some(number) {
      prove records[offset + saved_ledger.receipts.size] == Record.cancel(sender, number)
      checkpoint.put(bytes.encode(Record.cancel(sender, number)))
    }
  }
}
