expect Threshold(0, 5) fails BadThreshold { numerator: 0, denominator: 5 }
expect Threshold(6, 5) fails BadThreshold { .. }
expect Threshold(1, 0) fails BadThreshold { .. }
expect Threshold(-1, -2) fails BadThreshold { .. }
expect Threshold.percent(101) fails BadThreshold { .. }
expect Threshold.percent(60) == Threshold(60, 100)

test "the error says what a threshold has to be, and what this one was" {
  var message = ""
  _ = Threshold.percent(0) catch e { message = "{e}" }
  expect message
    == "a threshold has to be above 0 and at most 1, in positive numbers, but this one is 0/100"
}

test "a pair that's exactly at the threshold qualifies" {
  // 3 shared tags out of 5.
  expect Threshold(3, 5).least_shared(4, 4) == 3

  // As floats, 0.55 * 100 is more than 55.
  expect Threshold.percent(55).least_shared(55, 100) == 55
  expect Threshold.percent(55).smallest_partner(100) == 55
}

test "thresholds that a float can't tell apart give different answers" {
  whole = 1_000_000_000_000_000_000
  expect Threshold(333_333_333_333_333_333, whole).least_shared(2, 2) == 1
  expect Threshold(333_333_333_333_333_334, whole).least_shared(2, 2) == 2
}

test "the bounds are no wider than they have to be" {
  half = Threshold(1, 2)
  expect half.prefix_size(0) == 0
  expect half.prefix_size(10) == 6
  expect half.smallest_partner(10) == 5
  expect half.largest_partner(10, 10) == 20
  expect half.largest_partner(10, 5) == 5
  expect Threshold(1, 1).prefix_size(10) == 1
}

test "the largest numbers don't overflow" {
  most = Int.max_value()
  expect Threshold(most, most).least_shared(max_count, max_count) == max_count
  expect Threshold(1, most).least_shared(max_count, max_count) == 1
  expect Threshold(1, most).prefix_size(max_count) == max_count
  expect Threshold(1, most).largest_partner(max_count, max_count) == max_count
}
