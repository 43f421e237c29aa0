// Ann's connections 1 to 32 have signed in, each in a round of its own.
fn full_seats() -> Seats {
  var seats = Seats.new()
  for number in 1..=32 {
    seats.note_sign_in(number, "ann")
    expect seats.end_round() == []
  }

  seats
}

test "a line counts even if it's read after the sign-in, in the same round" {
  var seats = full_seats()
  seats.note_sign_in(33, "ann")
  seats.note_sign_in(34, "bob")
  seats.note_line(1)
  expect seats.end_round() == [2]
}

test "however many sign in together, each takes one seat, even from another of them" {
  var seats = full_seats()
  for number in 33..=70 { seats.note_sign_in(number, "ann") }

  expect seats.end_round() == List.filled_by(38, index => index + 1)
}

test "a connection that has gone needs no seat, whether or not it had one yet" {
  var seats = full_seats()
  seats.note_sign_in(33, "ann")
  seats.note_gone(each(20, 33))
  expect seats.end_round() == []
}
