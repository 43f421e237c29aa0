// The limit on each member's connections. A flaky link leaves dead ones behind, so a new one is
// never refused, and takes the seat of the one that has gone longest without a line.
//
// Time is counted in rounds of the event loop, so lines that are read together are a tie.

const seats_per_member = 32

type Seat { member: Text, last_line_round: Int }

// Connections go by their numbers, and an older one has a lower number.
pub type Seats {
  taken: Map<Int, Seat> = Map(),
  waiting: List<(Int, Text)> = [],  // The connections that signed in this round, and their members.
  round: Int = 0,
}

pub fn Seats.new() -> Seats { Seats {} }

// The connection only gets its seat as the round ends, since lines that are handled later in the
// round count too.
pub fn Seats.note_sign_in(edit self, number: Int, member: Str) { @waiting.push((number, member)) }

pub fn Seats.note_line(edit self, number: Int) {
  if edit @taken.get(number) is some(seat) { seat.last_line_round = @round }
}

pub fn Seats.note_gone(edit self, number: Int) {
  @taken.swap_remove(number)
  @waiting.retain(((waiter, _)) => waiter != number)
}

// Seats those that are waiting, and returns the connections that have lost their seats to them.
// They're seated one at a time, so each counts against the next, and no member ends up with more
// than their share however many sign in together.
pub fn Seats.end_round(edit self) -> List<Int> {
  var unseated = List<Int>()
  for (number, member) in replace(edit @waiting, []) {
    if @seat_to_free(member) is some(quietest) {
      @taken.swap_remove(quietest)
      unseated.push(quietest)
    }

    @taken[number] = Seat { member, last_line_round: @round }  // Its HELLO was in this round.
  }

  @round += 1
  unseated
}

// Returns the member's quietest connection, or the oldest of those that tie, if no seat is free.
fn Seats.seat_to_free(self, member: Str) -> Int? {
  own = @taken.filter_map((number, seat) => {
    if seat.member == member { (seat.last_line_round, number) } else { none }
  })

  if own.size < seats_per_member { return none }
  (_, quietest) = try own.min()
  quietest
}
