import ./helpers { after }

test "each aircraft holds until it's cleared, however long that takes" {
  var holds = Holds.new()
  holds.add_movement("BA1")
  holds.add_movement("EI2")
  holds.add_movement("BA1")
  expect holds.clear_movement("BA1") and not holds.clear_movement("BA1")
  expect holds.in_force([], after(1000h)) == [:movement("EI2")]
  expect holds.clear_movement("EI2") and holds.in_force([], after(0s)).is_empty()
}

test "a quiet period runs to the latest end that was asked for, unless it's ended" {
  var holds = Holds.new()
  holds.keep_quiet(30m)
  holds.keep_quiet(5m)
  expect holds.in_force([], after(10m)) == [:quiet(20m)]
  expect holds.in_force([], after(30m)).is_empty() and not holds.end_quiet(30m)
  expect holds.end_quiet(10m) and holds.in_force([], after(10m)).is_empty()
}

test "a daily quiet period holds every day" {
  lunch = QuietPeriod { from: after(3h).local, to: after(4h).local }
  expect Holds.new().in_force([lunch], after(each(3h, 27h))) == [:daily(lunch)]
  expect Holds.new().in_force([lunch], after(4h)).is_empty()
}
