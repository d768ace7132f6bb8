with Failures = Ledger()

test "failures outlast their connection, oldest first, and each only once" {
  {
    watch = Watch("a")
    for block in [9, 3, 9, 5] { watch.remember(block) }
    watch.settle([3, 4])
  }

  _ = tasks.sleep(2m - 1ms)
  expect Watch("a").pending() == [9, 3, 5]
  _ = tasks.sleep(1ms)
  expect Watch("a").pending() == [9, 5]
  expect Watch("b").pending() == []
}

test "a connection hears of every failure of its board, even one that has since been forgotten" {
  first = Watch("a")
  second = Watch("a")
  other = Watch("b")
  second.remember(9)
  second.settle([9])
  _ = tasks.sleep(2m)
  expect first.pending() == [9]
  expect second.pending() == [] and other.pending() == [] and Watch("a").pending() == []
}

test "a settled block that fails again doesn't expire, and a forgotten one isn't brought back" {
  watch = Watch("a")
  for block in [9, 3] { watch.remember(block) }
  watch.settle([9, 3])
  watch.remember(9)
  _ = tasks.sleep(24h)
  watch.settle([3])
  expect Watch("a").pending() == [9]
}

test "nothing is kept of a board that retired its failures and left two minutes ago" {
  var ledger = Ledger()
  key = Notify.new()
  now = Clock.monotonic()
  ledger.open(key, "a", now)
  ledger.remember("a", 9, now)
  ledger.settle(key, [9], now)
  ledger.close(key)
  ledger.sweep(now + 2m)
  expect ledger == Ledger()
}
