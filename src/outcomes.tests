import ./matching
import ./sketch { noon }

// The status and then each stop's mark, for a boat that's rostered for the route.
fn outcome(calls: Str, now: Moment = noon + 24h, route: Str = "a:0 b:10 c:20") -> Text {
  sailing = sketch.sailing(1, route)
  logbook = sketch.logbook(1, calls)
  credits = matching.assign([sailing], [logbook], now)
  judged = if credits.runs.get(0) is some(run) {
    of_run(sailing, run, logbook, sails_on: false, now)
  } else {
    without_run(sailing, now)
  }

  "{judged.status.name}: {judged.stops.map(stop => stop.mark.name).join(" ")}"
}

test "a stop is on time from a minute early to five minutes late" {
  expect mark_for(each(-60s, 0s, 300s), is_arrival: false) == :on_time
  expect mark_for(-61s, is_arrival: false) == :early
  expect mark_for(301s, is_arrival: each(false, true)) == :late
  expect mark_for(-1h, is_arrival: true) == :on_time
}

test "stops are timed by their departures, and the last by its arrival" {
  expect outcome("a:-30:0 b:5:10 c:15:90") == "completed: on_time on_time on_time"
  expect outcome("a:-30:-2 b:10:16 c:26") == "completed: early late late"
}

test "a pier is skipped only if the boat was heard all the way" {
  expect outcome("a:-5:0 c:20") == "completed: on_time skipped on_time"
  expect outcome("a:-5:0 ?c:20") == "completed: on_time not_seen on_time"
  expect outcome("a:-5:0 ?x:10:11 c:20") == "completed: on_time not_seen on_time"
}

test "a sailing that misses an end is partial" {
  expect outcome("b:5:10 c:20") == "partial: skipped on_time on_time"
  expect outcome("?b:5:10 c:20") == "partial: not_seen on_time on_time"
  expect outcome("a:-5:0 b:9") == "partial: on_time on_time skipped"
  expect outcome("a:-5:0 b:9:40 a:50") == "partial: on_time on_time skipped"
  expect outcome("a:-5:0 b:9:10") == "partial: on_time on_time not_seen"
  expect outcome("a:-5:0 b:9:10 ?a:50") == "partial: on_time on_time not_seen"
}

test "a time that nobody heard is neither late nor on time" {
  expect outcome("a:-30:-20<8 ?b:-20<8:10 ?c:12<30") == "completed: untimed on_time untimed"
}

test "a leg with a silence that loses over 15 minutes leaves every later stop untimed" {
  expect outcome("a:-5:0 ?b:26:27 c:37") == "completed: on_time untimed untimed"
  expect outcome("a:-5:0 ?b:25:27 c:37") == "completed: on_time late late"

  // The leg may pass a stop, and include an extra call.
  expect outcome("a:-5:0 ?x:10:11 c:36") == "completed: on_time not_seen untimed"
  expect outcome("a:-5:0 ?x:10:11 c:35") == "completed: on_time not_seen late"

  // These boats lost their time elsewhere.
  expect outcome("a:-5:30 ?b:39:40 c:50") == "completed: late late late"
  expect outcome("a:-5:0 ?b:9:10 c:50") == "completed: on_time on_time late"
}

test "a leg is measured from the logged departure, even if that was in the silence" {
  expect outcome("a:-600:-500<10 ?b:19:20 c:30") == "completed: untimed late late"
}

test "nothing is held against a sailing while it can still happen" {
  expect outcome("a:-5", noon + 140m) == "pending: pending pending pending"
  expect outcome("a:-5", noon + 141m) == "not_seen: not_seen not_seen not_seen"
  expect outcome("a:-5:0", noon + 5m) == "running: on_time pending pending"
  expect outcome("a:-5:0 b:9", noon + 10m) == "running: on_time untimed pending"
}

const ring = "a:0 b:10 c:20 a:30"

test "a boat that turns back hasn't completed a round trip" {
  expect outcome("a:-5:0 a:{each(4, 30)}", route: ring)
    == "not_seen: not_seen not_seen not_seen not_seen"
  expect outcome("a:-5:0 a:4:12 b:21:22 c:31:32 a:42", route: ring)
    == "completed: late late late late"
  expect outcome("a:-5:0 b:9:10 a:20", route: ring) == "completed: on_time on_time skipped on_time"
}

const there_and_back = "a:0 b:10 c:20 b:30 a:40"

test "a second try at mooring isn't taken for the route's return to that pier" {
  expect outcome("a:-5:0 b:8:9 b:{each(12, 19)}:20 c:22:23 b:30:31 a:40", route: there_and_back)
    == "completed: on_time on_time on_time on_time on_time"
  expect outcome("a:-5:0 b:8:9 b:12", noon + 13m, there_and_back)
    == "running: on_time on_time pending pending pending"

  // These boats did pass c.
  expect outcome("a:-5:0 b:9:10 b:27:30 a:40", route: there_and_back)
    == "completed: on_time on_time skipped on_time on_time"
  expect outcome("a:-5:0 b:9:10 b:27", route: "a:0 b:10 c:20 b:30")
    == "completed: on_time on_time skipped on_time"
}

test "a late boat isn't taken to have joined where the route returns to its first pier" {
  route = "a:0 b:10 a:20 c:30"
  expect outcome("a:-5:18 b:27:28 a:37:38 c:48", route: route) == "completed: late late late late"
  expect outcome("a:-5:20 c:30", route: route) == "partial: skipped skipped on_time on_time"
  expect outcome("b:25:30 a:40", route: there_and_back)
    == "partial: skipped skipped skipped on_time on_time"
}

test "a boat that takes two piers in the wrong order still completes its sailing" {
  route = "a:0 b:10 c:15 d:30"
  expect outcome("a:-5:0 c:9:15 b:19:20 d:30", route: route)
    == "completed: on_time not_seen on_time on_time"

  // This one went back to where it began.
  expect outcome("a:-5:0 c:9:15 b:19:20 a:30:35 d:60", route: route)
    == "partial: on_time skipped on_time skipped"
}

test "a spare call counts from the moment that its stop is due, until the run's last arrival" {
  route = "a:0 b:10 c:15 d:30"
  expect outcome("a:-5:0 c:5:6 b:8:10 d:30", route: route)
    == "completed: on_time not_seen early on_time"
  expect outcome("a:-5:0 c:5:6 b:8:9 d:30", route: route)
    == "completed: on_time skipped early on_time"
  expect outcome("a:-5:0 c:14:15 d:30:31 b:40", route: route)
    == "completed: on_time skipped on_time on_time"
}
