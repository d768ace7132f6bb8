with Arrivals = Roster()

test "a greeting replaces only its board's older connections, and does so even once it has left" {
  older = Arrival()
  {
    greeter = Arrival()
    newer = Arrival()
    greeter.greet("a")
    expect not greeter.is_replaced("a") and not newer.is_replaced("a")
  }

  older.greet("a")
  expect older.is_replaced("a") and not older.is_replaced("b")
}

test "a board is kept only while a connection that's older than its own is open" {
  var roster = Roster()
  numbers = List.filled_by(3, _ => roster.arrive())
  roster.greet(numbers[1], "a")
  roster.leave(numbers[1])
  roster.leave(numbers[0])
  expect roster.newest.is_empty()
}
