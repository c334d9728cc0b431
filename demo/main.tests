import system { FakeLog, FakeStdout }

test "the demo plays two words, checks an order and works a day" {
  var stdout = FakeStdout.new()
  code = with Console = edit stdout, Log = FakeLog.new() { main() }
  expect code == 0
  expect stdout.out.utf8_lossy().lines() == [
    `retlest spells street, and leaves {'l': 1}`,
    `retlest can't spell stress without {'s': 2}`,
    `The order is short of {"hinge": 2, "nut": 60}`,
    `We can ship {"bolt": 100, "nut": 40}`,
    `Refused: a quantity can't be negative`,
    `In stock: 5000000000 of bolt`,
    `In stock: 40 of nut`,
    `After a delivery, the shelves hold nut, bolt, hinge, washer`,
    `Pack first: 100 of nut`,
    `The day starts with {"bolt": 10, "jig": 1, "nut": 4}`,
    `The second order is short of {"hinge": 2}, so we ship {"bolt": 2}`,
    `Repair kits that we could pack: at most 3`,
    `Brackets that we could build after a delivery: at most 5`,
    `To build 8, we buy {"bolt": 6, "nut": 2}`,
    `After loading, the van holds {"bracket": 6}`,
    `The day ends with {"bracket": 3, "jig": 1}`,
  ]
}
