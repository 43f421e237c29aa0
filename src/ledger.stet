// What has become of the numbers that one sender has used. A number starts open, and is then
// settled for good: either it made a change, or it was canceled or overtaken, and never will.
import ./room { Action }

pub type Number = Int where 1 <= it <= 1 << 56

// What a client calls one of its changes.
pub data Label { device: Text, number: Number }

// Each of these has its own numbers.
pub data Sender { room: Text, member: Text, device: Text }

pub fn Label.sender(self, room: Str, member: Str) -> Sender {
  claim result.room == room and result.member == member and result.device == @device

  Sender { room, member, device: @device }
}

// An action without its text, which has to be erased once it's edited away or deleted.
pub type Kind = post | rewrite(message_id: Int) | delete(message_id: Int)

pub fn kind_of(action: Action) -> Kind {
  match action {
    :post(_) => :post
    :rewrite(id, _) => :rewrite(id)
    :delete(id) => :delete(id)
  }
}

// Says that a number made the change with this id.
pub data Receipt { number: Number, id: Int, kind: Kind }

// A canceled number counts as overtaken, since no reply tells the two apart.
pub type Standing = open | made(Receipt) | overtaken

pub type Ledger {
  pub readonly receipts: List<Receipt> = [],
  pub readonly highest: Size = 0,  // Every number up to this one is settled.
}
  claim every receipt in @receipts { receipt.number <= @highest }

  // No number has made two changes, and the changes were made in the order of their numbers.
  claim every index, receipt in @receipts {
    every earlier in @receipts[..index] { earlier.number < receipt.number }
  }

pub fn Ledger.new() -> Ledger { Ledger {} }

pub fn Ledger.is_open(self, number: Number) -> Bool { number > @highest }

pub fn Ledger.standing(self, number: Number) -> Standing {
  if @is_open(number) { return :open }
  index = @receipts.partition_point(earlier => earlier.number < number)
  if @receipts.get(index) is some(receipt) and receipt.number == number {
    :made(receipt)
  } else {
    :overtaken
  }
}

// Settles the receipt's number, and overtakes the open ones below it.
pub fn Ledger.record(edit self, receipt: Receipt) {
  proved require @is_open(receipt.number)

  @highest = receipt.number
  @receipts.push(receipt)
}

// Overtakes this number, and the open ones below it.
pub fn Ledger.cancel(edit self, number: Number) {
  proved require @is_open(number)

  @highest = number
}

// Returns the canceled number that's above every receipt's, if any. Others need no saving, as a
// higher number covers them.
pub fn Ledger.last_cancel(self) -> Number? {
  if @receipts.last()?.number == @highest { none } else { Number.of(@highest) }
}
