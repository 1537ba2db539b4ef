const weights = Weights { hit: 3, pass: 1, lowest: -4, highest: 7 }

test state_of {
  none => :unknown
  -1   => :free
  0    => :occupied
  1    => :occupied
}

test "evidence starts from zero, and stops at its bounds" {
  expect weights.updated(none, :untouched) == none
  expect weights.updated(none, :passed) == -1
  expect weights.updated(none, :hit) == 3
  expect weights.updated(-4, :passed) == -4
  expect weights.updated(-4, :hit) == -1
  expect weights.updated(6, :hit) == 7
  expect weights.updated(6, :untouched) == 6
}

test "the largest weights don't overflow" {
  (least, most) = (Evidence(-127), Evidence(127))
  heavy = Weights { hit: most, pass: most, lowest: least, highest: most }
  expect heavy.updated(most, :hit) == most
  expect heavy.updated(least, :passed) == least
}
