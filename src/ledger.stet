// What has become of the numbers that one sender has used. A number starts open, and is then
// settled for good: either it made a change, or it was canceled or overtaken, and never will.
import ./room { Action }

pub type Number = Int where 1 <= it <= 1 << 56

// What a client calls one of its changes.
pub data Label { device: Text, number: Number }

// Each of these has its own numbers.
pub data Sender { room: Text, member: Text, device: Text }

pub fn Label.sender(self, room: Str, member: Str) -> Sender {
  claim result.room == room and result.member == member and result.device == @device

  Sender { room, member, device: @device }
}

// An action without its text, which has to be erased once it's edited away or deleted.
pub type Kind = post | reply(message_id: Int) | rewrite(message_id: Int) | delete(message_id: Int)

pub fn kind_of(action: Action) -> Kind {
  claim match result {
    :post => action is :post(_)
    :reply(id) => action is :reply(target, _) and target == id
    :rewrite(id) => action is :rewrite(target, _) and target == id
    :delete(id) => action == :delete(id)
  }

  match action {
    :post(_) => :post
    :reply(id, _) => :reply(id)
    :rewrite(id, _) => :rewrite(id)
    :delete(id) => :delete(id)
  }
}

// Says that a number made the change with this id.
pub data Receipt { number: Number, id: Int, kind: Kind }

// A canceled number counts as overtaken, since no reply tells the two apart.
pub type Standing = open | made(Receipt) | overtaken

pub type Ledger {
  pub readonly receipts: List<Receipt> = [],
  pub readonly highest: Size = 0,  // Every number up to this one is settled.
}
  claim every receipt in @receipts { receipt.number <= @highest }

  // No number has made two changes, and the changes were made in the order of their numbers.
  claim every index, receipt in @receipts {
    every earlier in @receipts[..index] { earlier.number < receipt.number }
  }

pub fn Ledger.new() -> Ledger { Ledger {} }

pub fn Ledger.is_open(self, number: Number) -> Bool { number > @highest }

pub fn Ledger.standing(self, number: Number) -> Standing {
  claim match result {
    :open => number > @highest
    :made(receipt) => receipt.number == number and @receipts.has(receipt)
    :overtaken => number <= @highest and every receipt in @receipts { receipt.number != number }
  }

  if @is_open(number) { return :open }
  index = @receipts.partition_point(earlier => earlier.number < number)
  if @receipts.get(index) is some(receipt) and receipt.number == number {
    :made(receipt)
  } else {
    :overtaken
  }
}

// Settles the receipt's number, and overtakes the open ones below it.
pub fn Ledger.record(edit self, receipt: Receipt) {
  proved require @is_open(receipt.number)
  claim @gained(receipt, old self)

  @highest = receipt.number
  @receipts.push(receipt)
}

// Overtakes this number, and the open ones below it.
pub fn Ledger.cancel(edit self, number: Number) {
  proved require @is_open(number)
  claim @has_canceled(number, old self)

  @highest = number
}

// Returns the canceled number that's above every receipt's, if any. Others need no saving, as a
// higher number covers them.
pub fn Ledger.last_cancel(self) -> Number? {
  if @receipts.last()?.number == @highest { none } else { Number.of(@highest) }
}

// Whether this ledger is `before` with one more receipt, and no other difference.
pub spec fn Ledger.gained(self, receipt: Receipt, before: Ledger) -> Bool {
  @receipts == before.receipts + [receipt] and @highest == receipt.number
}

pub spec fn Ledger.has_canceled(self, number: Int, before: Ledger) -> Bool {
  @receipts == before.receipts and @highest == number
}

// Whether this ledger has all that `before` had, and has only added numbers that were open there.
pub spec fn Ledger.follows(self, before: Ledger) -> Bool {
  @highest >= before.highest
    and before.receipts.is_prefix_of(@receipts)
    and every index in before.receipts.size..@receipts.size {
      @receipts[index].number > before.highest
    }
}

// However a ledger goes on, a number that made a change still names it, and one that was canceled
// or overtaken still hasn't made any.
pub proof fn settled_is_for_good(before: Ledger, later: Ledger, number: Number) {
  require later.follows(before), before.standing(number) is not :open
  claim later.standing(number) == before.standing(number)
}
