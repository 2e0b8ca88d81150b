import ./sketch { noon }

// Each run is written as the calls that serve the stops, with - for a stop that none does.
fn found(route: Str, calls: Str, now: Moment = noon + 24h) -> List<Text> {
  sailing = sketch.sailing(1, route)
  find(sailing, sketch.logbook(1, calls), Credits.new(), now).map(run => {
    var marks: List<Text> = List.filled(sailing.stops.size, "-")
    for visit in run.visits { marks[visit.stop] = "{visit.call}" }
    "{marks.join("")}{if run.is_open { " open" } else { "" }}"
  })
}

const line = "a:0 b:10 c:20"

test "a run may miss any stop, but needs two" {
  expect found(line, "a:-5:0 b:9:10 c:20") == ["012"]
  expect found(line, "a:-5:0 c:20") == ["0-1"]
  expect found(line, "b:5:10 c:20") == ["-01"]
  expect found(line, "a:-5:0 b:10") == ["01-"]
  expect found(line, "a:-5:0 x:10").is_empty()
}

test "a boat that goes the other way makes no run" {
  expect found(line, "c:-5:0 b:9:10 a:20").is_empty()
}

test "an extra call or a second try at mooring doesn't end a run" {
  expect found(line, "a:-5:0 x:4:5 b:9:10 b:12:13 c:20") == ["024"]
}

test "a boat that turns back starts again" {
  expect found(line, "a:-5:0 a:3:5 b:14:15 c:25") == ["123"]
  expect found(line, "a:-5:0 b:9:10 a:19:20 b:29:30 c:40") == ["01-", "234"]
}

test "coming back to where she began is no second try, if she has put back to another pier since" {
  expect found("a:0 b:10 a:20 c:30", "a:-5:0 b:9:10 a:19:20 b:99:100 a:109:110 c:120")
    == ["012-", "2345"]
}

test "a route may come to a pier twice" {
  ring = "a:0 b:10 c:20 b:30 a:40"
  expect found(ring, "a:0:15 b:24:25 c:34:35 b:44:45 a:55") == ["01234"]
}

test "a call with a choice of stops serves the nearest in time, or the earlier on a tie" {
  ring = "a:0 b:10 c:20 b:30 a:40"
  expect found(ring, "a:-5:0 b:19:20 a:40") == ["01--2"]
  expect found(ring, "a:-5:0 b:19:21 a:40") == ["0--12"]
  expect found(ring, "b:15:20 a:40") == ["-0--1"]
  expect found(ring, "b:15:21 a:40") == ["---01"]

  // Where her run ends, or nobody heard her leave, it goes by her arrival.
  expect found(ring, "a:-5:0 b:19:200") == ["01---"]
  expect found(ring, "a:-5:0 b:19:20<35 a:40") == ["01--2"]
}

test "a call at the last pier is an extra one only if her next arrives nearer to its own time" {
  expect found(line, "a:-5:0 c:5:6 b:9:10 c:20") == ["023"]
  expect found(line, "a:-5:0 c:20:25 b:34:35 a:45") == ["0-1"]
  expect found(line, "a:-5:0 c:13:15 b:16:40 c:50") == ["023"]
  expect found(line, "a:-5:0 c:13:14 b:17:18 c:25") == ["0-1"]
}

test "each early call at the last pier may end the sailing, even if the boat then puts back" {
  expect found(line, "a:-5:0 c:5:6 x:10:11 c:15:16 b:19:20 c:30") == ["0-1"]
  longer = "a:0 b:10 c:20 d:30"
  expect found(longer, "a:-5:0 b:9:10 d:15:16 b:19:20 c:24:25 d:35") == ["0145"]
  expect found(longer, "a:-5:0 b:9:10 d:25:26 b:29:30 c:34:35 d:45") == ["01-2"]
}

test "a repeat call at the last pier counts for nothing, unless she's due by then" {
  expect found(line, "a:-5:0 c:12:13 c:14:15 b:17:18 c:25") == ["034"]
  expect found(line, "a:-5:0 c:5:6 c:20:21 b:24:25 c:35") == ["0-1"]
}

test "a run that ended early leaves a later one to compete, if it couldn't have gone on to it" {
  expect found(line, "a:-20:-15 b:-10:-9 c:-5:0 b:9:10 c:20") == ["012", "-34"]
  expect found(line, "a:-20:-15 c:-5:-4 a:-1:0 b:9:10 c:20") == ["0-1", "234"]
  expect found(line, "a:-20:-15 c:-5:-4 a:50:61 b:70:70 c:80") == ["0-1", "-34"]
}

test "a run that ended when it was due leaves no later one to compete, even if it made every stop" {
  expect found(line, "a:-20:-10 b:4:5 c:20:25 b:34:35 c:45") == ["012"]
}

test "a call at the last pier may serve an earlier stop there, or be a second try at that" {
  twice = "a:0 c:10 b:20 c:30"
  expect found(twice, "a:-5:0 c:30:31 b:40:41 c:50") == ["0123"]
  expect found(twice, "a:-5:0 c:27:28 c:30:31 b:40:41 c:50") == ["0134"]
}

test "a run starts from 15 minutes early to an hour late, and may then lose another hour" {
  expect found("a:0 b:10", "a:-30:{each(-15, 60)} b:130") == ["01"]
  expect found("a:0 b:10", "a:-30:{each(-16, 61)} b:70").is_empty()
  expect found("a:0 b:10", "a:-30:0 b:131").is_empty()
}

test "a departure that nobody heard may have been on time" {
  expect found("a:0 b:70", "a:-600:-500<65 b:70") == ["01"]
}

test "a run is open until its last stop or its deadline" {
  expect found(line, "a:-5", noon).is_empty()
  expect found(line, "a:-5:0", noon + 5m) == ["0-- open"]
  expect found(line, "a:-5:0 b:9", noon + 140m) == ["01- open"]
  expect found(line, "a:-5:0 b:9", noon + 141m) == ["01-"]
  expect found(line, "a:-5:0 b:9:10 c:20", noon + 21m) == ["012"]
}

test "a boat may join a long sailing hours after it began" {
  expect found("a:0 b:120 c:130", "b:170:180 c:190") == ["-01"]
}

fn weighted_minutes(calls: Str, now: Moment = noon + 24h) -> Int {
  (sailing, logbook) = (sketch.sailing(1, line), sketch.logbook(1, calls))
  weighted_delay(find(sailing, logbook, Credits.new(), now)[0], sailing, logbook).seconds() / 60
}

test "a minute early counts as four late, and a missed pier five, but not one that's still ahead" {
  expect weighted_minutes("a:-5:3 b:9:10 c:20") == 3
  expect weighted_minutes("a:-5:-3 b:9:10 c:20") == 12
  expect weighted_minutes("a:-5:0 c:20") == 5
  expect weighted_minutes("a:-5:0 b:9") == 5
  expect weighted_minutes("a:-5:0 b:9", noon + 10m) == 0
}

fn stop_served(route: Str, pier: Name, left: Duration) -> Int? {
  assigned_stop(sketch.sailing(1, route), pier, noon + left)
}

test "an assigned departure is from any stop but the last, within two hours either way" {
  expect stop_served(line, "a", each(-2h, 0s, 2h)) == 0
  expect stop_served(line, "a", each(-2h - 1s, 2h + 1s)) is none
  expect stop_served(line, "b", 130m) == 1
  expect stop_served(line, each("c", "x"), 20m) is none
}

test "an assigned departure that fits several stops serves the nearest in time, or the earlier on a tie" {
  laps = "a:0 b:10 a:20 b:30 a:40"
  expect stop_served(laps, "a", 10m) == 0
  expect stop_served(laps, "a", each(10m + 1s, 40m, 140m)) == 2
}
