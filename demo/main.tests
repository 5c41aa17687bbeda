import system { FakeLog, FakeStdout }

test "the demo prints each step" {
  var stdout = FakeStdout.new()
  code = with Console = edit stdout, Log = FakeLog.new() { main() }
  expect code == 0
  expect stdout.out.utf8_lossy().lines() == [
    "prices:           [[[1200, 300], [], [500]], [], [[800, 2000, 400]]]",
    "after discounts:  [[[1080, 270], [], [450]], [], [[600, 1500, 300]]]",
    "per shipment:     [[1350, 0, 450], [], [2400]]",
    "per order:        [1800, 0, 2400]",
    "from 500 up:      [[[1200], [], [500]], [], [[800, 2000]]]",
    "no empty ones:    [[[1200, 300], [500]], [], [[800, 2000, 400]]]",
    "dearest first:    [[[800, 2000, 400]], [[1200, 300], [], [500]], []]",
    "parcels by order: [[1200, 300, 500], [], [800, 2000, 400]]",
    "padded to 3:      [[1200, 300, 500], [0, 0, 0], [800, 2000, 400]]",
    "regrouped:        [[[1200, 300], [], [500]], [], [[800, 2000, 400]]]",
    "refused:          the lists at path [2] differ in size: 1 on the left, 2 on the right",
  ]
}
