import system { FakeLog, FakeStdout }

test "the demo plays two words and checks an order" {
  var stdout = FakeStdout.new()
  code = with Console = edit stdout, Log = FakeLog.new() { main() }
  expect code == 0
  expect stdout.out.utf8_lossy().lines() == [
    `retlest spells street, and leaves {'l': 1}`,
    `retlest can't spell stress without {'s': 2}`,
    `The order is short of {"hinge": 2, "nut": 60}`,
    `We can ship {"bolt": 100, "nut": 40}`,
    `Refused: a quantity can't be negative`,
    `In stock: 5000000000 of bolt`,
    `In stock: 40 of nut`,
    `After a delivery, the shelves hold nut, bolt, hinge, washer`,
    `Pack first: 100 of nut`,
  ]
}
