fn receipt(number: Number) -> Receipt { Receipt { number, id: number + 100, kind: :post } }

test "a number is open until it makes a change, or a higher one does" {
  var ledger = Ledger.new()
  expect ledger.standing(1) == :open
  made: List<Number> = [2, 3, 7]
  for number in made { ledger.record(receipt(number)) }

  for number in made { expect ledger.standing(number) == :made(receipt(number)) }

  expect ledger.standing(each(1, 4, 6)) == :overtaken
  expect ledger.standing(each(8, 1 << 56)) == :open
}

test "the highest number settles all the others" {
  var ledger = Ledger.new()
  ledger.record(receipt(1 << 56))
  expect ledger.standing(1 << 56) == :made(receipt(1 << 56))
  expect ledger.standing(each(1, (1 << 56) - 1)) == :overtaken
}

test "a cancel overtakes the open numbers up to its own, and leaves those that made a change" {
  var ledger = Ledger.new()
  expect ledger.last_cancel() is none
  ledger.record(receipt(2))
  ledger.cancel(5)
  expect ledger.standing(2) == :made(receipt(2)) and ledger.standing(6) == :open
  expect ledger.standing(each(1, 3, 5)) == :overtaken
  expect ledger.last_cancel() == 5

  ledger.record(receipt(6))
  expect ledger.last_cancel() is none
}

test "actions are of one kind if they differ only in their text" {
  expect kind_of(:post("a")) == kind_of(:post("b"))
  expect kind_of(:rewrite(1, "a")) == kind_of(:rewrite(1, "b"))
  expect kind_of(:rewrite(1, "a")) != kind_of(each(:post("a"), :rewrite(2, "a"), :delete(1)))
  expect kind_of(:reply(1, "a")) == kind_of(:reply(1, "b"))
  expect kind_of(:reply(1, "a")) != kind_of(each(:post("a"), :reply(2, "a"), :rewrite(1, "a")))
  expect kind_of(:delete(1)) != kind_of(:delete(2))
}
