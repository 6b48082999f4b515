import system { FakeLog, FakeStdout }

test "the demo resumes where it stopped, and has the addresses with no town fall back" {
  var stdout = FakeStdout.new()
  code = with Console = edit stdout, Log = FakeLog.new() { main() }
  expect code == 0
  expect stdout.out.utf8_lossy().lines() == [
    `#0 order-1 opened("EUR") from [1]`,
    `#1 order-2 opened("USD") from [3]`,
    `#2 order-2 item_added("tea") from [5]`,
    "-- restarting, with half a basket and half an address in the checkpoint",
    `#3 order-2 item_added("jam") from [5]`,
    `#4 order-1 addressed("4 Rue Neuve, Lille") from [2, 7]`,
    `#5 order-1 paid(1200, "EUR") from [4]`,
    `#6 order-2 paid(950, "USD") from [8]`,
    `#7 order-2 addressed("9 Elm St, ?") from [9]`,
    `#8 order-2 paid(120, "USD") from [10]`,
    `#9 order-3 opened("GBP") from [20]`,
    `-- the stream ended in the middle of "addresses" of order-3 from [21]`,
    "-- ending the stream, since no more will be stored",
    `#10 order-3 addressed("2 Oak Rd, ?") from [21]`,
  ]
}
