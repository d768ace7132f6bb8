with Failures = Ledger()

test "failures outlast their connection, oldest first, and each only once" {
  {
    watch = Watch("a")
    for block in [9, 3, 9, 5] { watch.remember(block) }
    watch.forget([3, 4])
  }

  expect Watch("a").pending() == [9, 5]
  expect Watch("b").pending() == []
}

test "a connection hears of every failure of its board, even one that another has retired" {
  first = Watch("a")
  second = Watch("a")
  other = Watch("b")
  second.remember(9)
  second.forget([9])
  expect first.pending() == [9]
  expect second.pending() == [] and other.pending() == [] and Watch("a").pending() == []
}

test "nothing is kept of a board that has retired its failures and left" {
  var ledger = Ledger()
  key = Notify.new()
  ledger.open(key, "a")
  ledger.remember("a", 9)
  ledger.forget(key, [9])
  ledger.close(key)
  expect ledger == Ledger()
}
