fn between(luf_khz: Khz, muf_khz: Khz) -> Window { Window { luf_khz, muf_khz } }

test "the target is rounded down" {
  expect between(0, 10_000).target_khz() == 8500
  expect between(0, 10_001).target_khz() == 8500  // 8500.85

  // Rounding to the nearest would choose 8501.
  expect choose([8501, 8500], between(2000, 10_001)) == 8500
}

test "the nearest channel wins, on either side of the target" {
  expect choose([3600, 7100, 9000], between(2000, 10_000)) == 9000
  expect choose([3600, 8100, 9000], between(2000, 10_000)) == 8100
}

test "a tie goes to the lower frequency, in any order" {
  expect choose([8400, 8600], between(2000, 10_000)) == 8400
  expect choose([8600, 8400, 8600], between(2000, 10_000)) == 8400
}

test "a nearer channel is passed over if it's outside the usable frequencies" {
  expect choose([8500, 9900], between(8501, 10_000)) == 9900
  expect choose([3600, 10_001], between(2000, 10_000)) == 3600
}

test "a channel exactly at either limit is eligible" {
  expect choose([2000], between(2000, 10_000)) == 2000
  expect choose([10_000], between(2000, 10_000)) == 10_000
  expect choose([7100], between(7100, 7100)) == 7100
}

test "there's no channel if none is licensed, none is usable, or there's a blackout" {
  expect choose([], between(2000, 10_000)) is none
  expect choose([1999, 10_001], between(2000, 10_000)) is none
  expect choose([5000, 7100, 9000], between(9000, 5000)) is none
}

// In these, the target is 7650.
test "an alternate is at least 50 kHz from the first channel, on either side" {
  window = between(3000, 9000)
  expect choose_alternate([3600, 5357, 7100, 7120], window, 7120) == 5357
  expect choose_alternate([5357, 7070, 7100, 7120], window, 7120) == 7070
  expect choose_alternate([5357, 7071, 7100, 7120], window, 7120) == 5357
  expect choose_alternate([5357, 7650, 7700], window, 7650) == 7700
  expect choose_alternate([5357, 7650, 7699], window, 7650) == 5357
}

test "a tie between alternates goes to the lower frequency" {
  expect choose_alternate([7750, 7650, 7550], between(3000, 9000), 7650) == 7550
  expect choose_alternate([7660, 7650, 7640], between(3000, 9000), 7650) == 7640
}

test "a close channel is the alternate if no clear one is eligible" {
  expect choose_alternate([5357, 7090, 7100, 7120, 10_130], between(7000, 9000), 7120) == 7100
}

test "there's no alternate if only the first channel is eligible, even if it's listed twice" {
  expect choose_alternate([7100, 7120, 7120, 10_130], between(7110, 9000), 7120) is none
}
