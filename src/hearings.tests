import ./ais
import ./geo { Fix, Position }
import ./sketch { noon }
import ./transmitter

// A moored vessel's report, heard at once. Its bits differ only by its second and these two fields.
fn report(at: Moment, radio: Int, repeats: Int = 0) -> Report {
  fix = Fix { at, position: Position { latitude: 0, longitude: 0 }, speed: 0 }
  ais.read(transmitter.sentence(1, fix, repeats, radio), at)
}

test "a broadcast counts once, even after later ones" {
  var hearings = Hearings.new()
  expect hearings.admit(report(noon, 1)) == :counted
  expect hearings.admit(report(noon, 1)) == :duplicate
  expect hearings.admit(report(noon + 10s, 2)) == :counted
  expect hearings.admit(report(noon, 1)) == :duplicate
}

test "a copy that's dated a minute or two late is known by its fingerprint" {
  var hearings = Hearings.new()
  for step in 0..=12 {
    expect hearings.admit(report(noon + 10s * step + 1s, step)) == :counted
  }

  expect hearings.admit(report(noon + each(1m, 2m) + 11s, 1)) == :duplicate
}

test "a repeater's copy, whose bits differ, is known by its time" {
  var hearings = Hearings.new()
  expect hearings.admit(report(noon, 1)) == :counted
  expect hearings.admit(report(noon, 2)) == :duplicate
}

test "a repeater's late copy is a duplicate, but the vessel's own next report isn't" {
  var hearings = Hearings.new()
  expect hearings.admit(report(noon, 1)) == :counted
  expect hearings.admit(report(noon + 10s, 2)) == :counted
  expect hearings.admit(report(noon + each(1m, 2m), 3, repeats: each(1..=3))) == :duplicate
  expect hearings.admit(report(noon + 2m, 4)) == :counted
}

test "a moored vessel may send the same bits three minutes later" {
  var hearings = Hearings.new()
  for step in 0..5 {
    expect hearings.admit(report(noon + 3m * step, 1)) == :counted
  }

  expect hearings.recent.size == 1
}

test "a broadcast that was overtaken doesn't move the vessel back" {
  var hearings = Hearings.new()
  expect hearings.admit(report(noon, 1)) == :counted
  expect hearings.admit(report(noon - each(1s, 1h), 2)) == :late
}
