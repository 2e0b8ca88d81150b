import ./geo { Speed }
import ./sketch { along, noon }

// The piers lie on a line that runs north from `south`. `next_door` is 400 m along it.
const south = Pier { name: "south", latitude: 41.0, longitude: 29.0 }
const next_door = Pier { name: "next_door", latitude: 41.0036, longitude: 29.0 }
const north = Pier { name: "north", latitude: 41.027, longitude: 29.0 }  // At 3,000 m.

fn seconds(timing: Timing) -> Text {
  "{if timing.unheard_since is none { "" } else { "<" }}{(timing.at - noon).seconds()}"
}

// Each report is the seconds since noon, the metres along the line, and tenths of a knot.
fn log_of(reports: [(Int, Int, Int)]) -> List<Text> {
  var track = Track.new(), log = List<Text>()
  for (second, metres, speed) in reports {
    fix = Fix { at: noon + 1s * second, position: along(metres), speed }
    news = track.advance(fix, [south, next_door, north])
    if news.departure is some(call) {
      log.push("left {call.pier} {seconds(call.departed else panic("a departure has its time"))}")
    }

    if news.arrival is some(call) {
      log.push(
        "at {call.pier} {seconds(call.arrived)}{if call.went_unheard { " unheard" } else { "" }}"
      )
    }
  }

  log
}

// What's logged after the vessel has moored at `south`, where it was last heard at noon.
fn after_mooring(reports: [(Int, Int, Int)]) -> List<Text> {
  log = log_of([(-30, 0, 0), (0, 0, 0)] + reports)
  expect log[0] == "at south <-30 unheard"
  copy log[1..]
}

test "a call runs from the first stopped report to the first moving one" {
  expect after_mooring([
    (10, 10, 30),
    (40, 250, 90),
    (70, 600, 120),
    (150, 2_900, 40),
    (160, 2_980, 10),
    (170, 3_000, 0),
    (180, 3_000, 0),
  ]) == ["left south 10", "at north 160"]
}

test "a stop takes 20 seconds at one knot or less" {
  expect log_of([(0, 0, 10), (20, 0, 10)]).size == 1
  expect log_of([(0, 0, 10), (19, 0, 10), (20, 0, 11)]).is_empty()
  expect log_of([(0, 0, 11), (20, 0, 11), (200, 0, 11)]).is_empty()
}

test "passing a pier is no call, even if a report or two wrongly say stopped" {
  expect log_of([(0, -120, 120), (10, -60, 0), (20, 0, 120), (30, 60, 0), (40, 120, 120)])
    .is_empty()
}

test "waiting off a pier is no call, but a stop that began inside its radius may drift" {
  expect log_of([(0, -110, 0), (60, -110, 0)]).is_empty()
  expect log_of([(0, -95, 0), (20, -110, 0)]).size == 1
}

test "a stop that had begun is dropped when the boat is heard elsewhere" {
  expect log_of([(0, 0, 0), (20, 200, 0)]).size == 1
  expect log_of([(0, 0, 0), (20, 201, 0)]).is_empty()
  expect log_of([(0, 0, 0), (10, 201, 0), (20, 0, 0), (30, 0, 0)]).is_empty()
  expect log_of([(0, 0, 0), (20, 400, 0), (30, 400, 0), (40, 400, 0)])
    == ["at next_door 20 unheard"]
}

test "a wild report doesn't end a call, or change its departure" {
  expect after_mooring([
    (10, each(250, 3_000, 50_000), each(0, 300)),
    (20, 0, 0),
    (50, 0, 0),
    (60, 20, 40),
    (90, 250, 90),
    (120, 600, 90),
  ]) == ["left south 60"]
}

test "a stopped ferry whose position wanders to the next pier and back stays where it is" {
  expect after_mooring([(180, 400, 0), (360, 400, 0), (540, 400, 0), (720, 0, 0), (900, 0, 0)])
    .is_empty()
}

type Wander = Int where -990 <= it <= 990
type Sway = Int where -195 <= it <= 195
type Creep = Speed where it <= 10
type Jitter = position(Wander, Creep) | position_and_speed(Sway, Speed)

test "no jitter makes a second arrival" (jitter: List<(u8, Jitter)>) {
  var reports = List<(Int, Int, Int)>(), second = 0
  for (interval, each) in jitter {
    second += 1 + Int(interval)
    match each {
      :position(metres, speed) => reports.push((second, metres, speed))
      :position_and_speed(metres, speed) => reports.push((second, metres, speed))
    }
  }

  expect after_mooring(reports).is_empty()
}

type Stray = Int where -1_000 <= it <= 299  // Within a kilometre, and short of the next pier.
type Slow = Speed where it <= 30

test "no reports of three knots or less, within a kilometre and inside no other pier, make a second arrival" (
  strays: List<(u8, Stray, Slow)>,
) {
  var reports = List<(Int, Int, Int)>(), second = 0
  for (interval, metres, speed) in strays {
    second += 1 + Int(interval)
    reports.push((second, metres, speed))
  }

  expect after_mooring(reports).is_empty()
}

// Whether a boat that was moored at `south` has departed, going by all of its reports since.
fn has_departed(reports: [(Int, Int, Int)]) -> Bool {
  away = reports[(reports.find_last_where(report => report.1.abs() <= 200) else -1) + 1..]
  if away.is_empty() or away[away.size - 1].0 - away[0].0 < 30 { return false }
  has_stopped_next_door = away
    .split_where(((_, metres, speed)) => speed > 10 or (metres - 400).abs() > 200)
    .any(spell => {
      spell.first_where(report => (report.1 - 400).abs() <= 100) is some(first)
        and spell[spell.size - 1].0 - first.0 >= 20
    })

  away.any(((_, metres, speed)) => speed > 10 or metres.abs() > 1_000)
    and (has_stopped_next_door
      or away.any(((_, metres, speed)) => speed > 30 or metres.abs() > 1_000))
}

test "a boat departs exactly when the rule says, whichever four of a few reports it sends" {
  few: List<(Int, Int)> = [
    (150, 90),
    (250, 0),
    (250, 30),
    (250, 31),
    (400, 10),
    (400, 11),
    (-1_000, 30),
    (-1_001, 0),
  ]
  interval = each(10, 19, 20)
  var reports = List<(Int, Int, Int)>()
  for step in 1..=4 {
    (metres, speed) = few[each(0..few.size)]
    reports.push((interval * step, metres, speed))
    expect after_mooring(reports).any(line => line.starts_with("left south"))
      == has_departed(reports)
    if has_departed(reports) { return }
  }
}

test "a short hop to the next pier is timed from its first stopped report" {
  expect after_mooring([(10, 30, 50), (40, 300, 50), (45, 390, 5), (65, 400, 0), (75, 400, 0)])
    == ["left south 10", "at next_door 45"]
}

test "a departure is logged after 30 seconds outside the margin, if a report was fast or far" {
  expect after_mooring([(10, 201, 31), (40, 201, 0)]) == ["left south 10"]
  expect after_mooring([(10, 201, each(11, 30)), (40, 201, 0)]).is_empty()
  expect after_mooring([(10, 201, 31), (39, 600, 90)]).is_empty()
  expect after_mooring([(10, 200, 90), (40, 600, 90)]).is_empty()
  expect after_mooring([(10, 1_001, 0), (40, 800, 0)]) == ["left south 10"]
  expect after_mooring([(10, 1_000, 10), (40, 1_000, 10)]).is_empty()
}

test "a ferry that moves inside the margin has left when it first moved, unless it stops again" {
  away: List<(Int, Int, Int)> = [(100, 250, 90), (130, 600, 90)]
  expect after_mooring([(10, 20, 11), (50, 150, 30)] + away) == ["left south 10"]
  expect after_mooring([(10, 20, 11), (50, 150, 10)] + away) == ["left south 100"]
}

test "a ferry that leaves and comes back calls again" {
  expect after_mooring([(10, 30, 50), (40, 250, 50), (70, 250, 50), (130, 0, 0), (150, 0, 0)])
    == ["left south 10", "at south 130"]
}

test "a night with the transponder off is one call" {
  expect after_mooring([
    (30_000, 0, 0),
    (30_180, 0, 0),
    (30_190, 250, 50),
    (30_220, 600, 90),
    (30_280, 3_000, 0),
    (30_300, 3_000, 0),
  ]) == ["left south 30190", "at north 30280"]
}

test "a crossing that nobody heard has no exact times" {
  expect after_mooring([(900, 3_000, 0), (930, 3_000, 0)])
    == ["left south <900", "at north <900 unheard"]
}

test "a silence on the way is noted, though the times are exact" {
  expect after_mooring([
    (10, 250, 90),
    (40, 600, 90),
    (131, 2_800, 90),
    (160, 3_000, 0),
    (180, 3_000, 0),
  ]) == ["left south 10", "at north 160 unheard"]
}

test "a boat is unheard after 90 seconds, or four minutes if it was stopped" {
  (speed, interval, mark) =
    each((11, 90, ""), (11, 91, " unheard"), (10, 240, ""), (10, 241, " unheard"))
  expect after_mooring([
    (10, 250, 90),
    (40, 600, speed),
    (40 + interval, 2_800, 90),
    (60 + interval, 3_000, 0),
    (80 + interval, 3_000, 0),
  ]) == ["left south 10", "at north {60 + interval}{mark}"]
}

test "a call ends even if its pier has been taken out of the config" {
  var track = Track.new()
  for at in [noon, noon + 20s] {
    _ = track.advance(Fix { at, position: along(0), speed: 0 }, [south])
  }

  _ = track.advance(Fix { at: noon + 60s, position: along(300), speed: 90 }, [])
  news = track.advance(Fix { at: noon + 90s, position: along(600), speed: 90 }, [])
  expect news.departure is some(call) and call.pier == "south"
}

test "a boat's own pier isn't another, even if the config has widened or renamed it" {
  widened = Pier { ..south, radius: 300 }
  now = each(widened, Pier { ..widened, name: "new", former_names: ["south"] })
  var track = Track.new()
  for at in [noon, noon + 20s] {
    _ = track.advance(Fix { at, position: along(0), speed: 0 }, [south])
  }

  for step, speed in [12, 0, 0, 0] {
    fix = Fix { at: noon + 3m * (step + 1), position: along(250), speed }
    news = track.advance(fix, [now])
    expect news == News { departure: none, arrival: none }
  }
}
