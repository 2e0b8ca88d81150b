const noon = Moment.from_seconds(1_803_902_400)

test "a broadcast counts once, even after later ones" {
  var hearings = Hearings.new()
  expect hearings.admit(noon, 1) == :counted
  expect hearings.admit(noon, 1) == :duplicate
  expect hearings.admit(noon + 10s, 2) == :counted
  expect hearings.admit(noon, 1) == :duplicate
}

test "a copy that's dated a minute or two late is known by its fingerprint" {
  var hearings = Hearings.new()
  for step in 0..=12 {
    expect hearings.admit(noon + 10s * step + 1s, u64(step)) == :counted
  }

  expect hearings.admit(noon + each(1m, 2m) + 11s, 1) == :duplicate
}

test "a repeater's copy, whose bits differ, is known by its time" {
  var hearings = Hearings.new()
  expect hearings.admit(noon, 1) == :counted
  expect hearings.admit(noon, 2) == :duplicate
}

test "a moored vessel may send the same bits three minutes later" {
  var hearings = Hearings.new()
  for step in 0..5 { expect hearings.admit(noon + 3m * step, 1) == :counted }
  expect hearings.recent.size == 1
}

test "a broadcast that was overtaken doesn't move the vessel back" {
  var hearings = Hearings.new()
  expect hearings.admit(noon, 1) == :counted
  expect hearings.admit(noon - each(1s, 1h), 2) == :late
}
