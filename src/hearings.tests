import ./ais
import ./geo { Fix, Position }
import ./sketch { noon }
import ./state { empty_state }
import ./transmitter

// A moored vessel's report, heard at once. Its bits differ only by its second and these two fields.
fn report(at: Moment, radio: Int, repeats: Int = 0) -> Report {
  fix = Fix { at, position: Position { latitude: 0, longitude: 0 }, speed: 0 }
  ais.read(transmitter.sentence(1, fix, repeats, radio), at)
}

test "a broadcast counts once, even after later ones" {
  var hearings = Hearings.new()
  expect hearings.admit(report(noon, 1)) == :counted
  expect hearings.admit(report(noon, 1)) == :duplicate
  expect hearings.admit(report(noon + 10s, 2)) == :counted
  expect hearings.admit(report(noon, 1)) == :duplicate
}

test "a copy that's dated a minute or two late is known by its fingerprint" {
  var hearings = Hearings.new()
  for step in 0..=12 {
    expect hearings.admit(report(noon + 10s * step + 1s, step)) == :counted
  }

  expect hearings.admit(report(noon + each(1m, 2m) + 11s, 1)) == :duplicate
}

test "a repeater's copy, whose bits differ, is known by its time" {
  var hearings = Hearings.new()
  expect hearings.admit(report(noon, 1)) == :counted
  expect hearings.admit(report(noon, 2)) == :duplicate
}

test "a repeater's late copy is a duplicate, but the vessel's own next report isn't" {
  var hearings = Hearings.new()
  expect hearings.admit(report(noon, 1)) == :counted
  expect hearings.admit(report(noon + 10s, 2)) == :counted
  expect hearings.admit(report(noon + each(1m, 2m), 3, repeats: each(1..=3))) == :duplicate
  expect hearings.admit(report(noon + 2m, 4)) == :counted
}

test "a moored vessel may send the same bits three minutes later" {
  var hearings = Hearings.new()
  for step in 0..5 {
    expect hearings.admit(report(noon + 3m * step, 1)) == :counted
  }

  expect hearings.recent.size == 1
}

test "a broadcast that was overtaken doesn't move the vessel back" {
  var hearings = Hearings.new()
  expect hearings.admit(report(noon, 1)) == :counted
  expect hearings.admit(report(noon - each(1s, 1h), 2)) == :late
}

type Choice = Int where 0 <= it <= 1
type Repeats = Int where 0 <= it <= 3
type Wait = Int where 0 <= it <= 190  // In seconds.

table Stamp | second: Int {
  first     | 0
  half_past | 30
  not_given | 60
}

// One hearing, some time after the one before. Few values are drawn, so that they often recur.
data Relayed {
  wait: Wait,
  north: Choice,
  east: Choice,
  speed: Choice,
  stamp: Stamp,
  repeats: Repeats,
}

fn says_the_same(one: Relayed, other: Relayed) -> Bool {
  Relayed { ..one, wait: other.wait, repeats: other.repeats } == other
}

test "a repeater's report is dropped if the same was counted in three minutes, and no other is" (
  hearings: List<Relayed>,
) {
  var saved = empty_state(), now = noon, counted = List<(Moment, Relayed)>()
  for radio, heard in hearings {
    now += 1s * heard.wait
    Relayed { north, east, speed, stamp, repeats, .. } = heard
    report =
      ais.read(transmitter.raw_sentence(1, speed, north, east, stamp.second, repeats, radio), now)
    is_newest = saved.track(1).latest is not some(last) or last.at < report.fix.at
    is_copy = repeats > 0
      and counted.any(((at, earlier)) => now - at < 3m and says_the_same(earlier, heard))
    is_counted = saved.hear(1, report, []) is :counted
    expect is_counted == (is_newest and not is_copy)
    if is_counted { counted.push((now, heard)) }
  }
}
