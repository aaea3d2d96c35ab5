fn command(text: Str) -> Action { :command(Frozen.of(copy text)) }

test "a turn lists its actions by seat, whichever arrived first" {
  var turns = Turns.new(2)
  expect turns.book(1, 2, command("b")) == 2
  expect turns.book(0, 2, command("a")) == 2
  expect turns.seal().actions.all(actions => actions.is_empty())
  expect turns.seal().actions == [[command("a")], [command("b")]]
}

test "a late action goes in the next turn, and leaves the sealed one alone" {
  var turns = Turns.new(1)
  first = turns.seal()
  expect turns.book(0, 1, command("late")) == 2
  second = turns.seal()
  expect second.actions == [[command("late")]]
  expect turns.since(0) == [first, second]

  turns.forget_through(1)
  expect turns.kept == [second]
}

test "an action doesn't overtake one that was booked with a longer delay" {
  var turns = Turns.new(1)
  expect turns.book(0, 2, command("select")) == 2
  expect turns.book(0, 1, command("move")) == 2
  _ = turns.seal()
  expect turns.seal().actions == [[command("select"), command("move")]]
}
