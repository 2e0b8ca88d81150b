import ./sketch { logbook, noon }

// Each part is one number's calls, as `logbook` takes them, and the minute when it was last heard.
fn joined_calls(parts: [(Str, Int)]) -> List<Call> {
  logbooks =
    parts.map(((text, minute)) => Logbook { ..logbook(1, text), last_heard: noon + 1m * minute })
  join(1, logbooks).calls
}

fn calls_of(text: Str) -> List<Call> { logbook(1, text).calls }

test "the calls under a boat's numbers are put in order of arrival" {
  expect joined_calls([("b:10:11", 12), ("a:0:1 c:20", 25)]) == calls_of("a:0:1 b:10:11 c:20")
  expect joined_calls([]).is_empty()
}

test "a call that was left open goes on, if she's next heard at that pier" {
  expect joined_calls([("a:0", 5), ("a:-99<10:15 b:20", 25)]) == calls_of("a:0:15 b:20")
  expect joined_calls([("a:0", 5), ("a:-99<10", 15), ("a:-99<20", 25)]) == calls_of("a:0")
  expect joined_calls([("a:0", 5), ("a:-99<10", 15), ("a:-99<20:30", 31)]) == calls_of("a:0:30")
}

test "a call that was left open ends by her next arrival, if that's elsewhere or she was heard to come" {
  expect joined_calls([("a:0", 5), ("b:-99<10", 15)]) == calls_of("a:0:5<10 b:-99<10")
  expect joined_calls([("a:0", 5), ("a:10", 15)]) == calls_of("a:0:5<10 a:10")
}

test "an open call isn't joined to her next, if an earlier build heard her between and didn't note how" {
  expect joined_calls([("a:0", 5), ("a:7<15", 20)]) == calls_of("a:0:5<15 a:7<15")

  // That build may have logged one departure for both, when she went back to the old number.
  expect joined_calls([("a:0:18", 30), ("a:7<15:18", 20)]) == calls_of("a:0:18")
}

test "a call that has its departure isn't joined to her next at that pier" {
  expect joined_calls([("a:0:4", 5), ("a:-99<10", 15)]) == calls_of("a:0:4 a:-99<10")
}

test "a call ends when she leaves it under a number that she has gone back to" {
  expect joined_calls([("a:0:50 b:60", 65), ("a:-99<10:15 b:20:25 a:30", 35)])
    == calls_of("a:0:50 a:-99<10:15 b:20:25 a:30:50 b:60")
  expect joined_calls([("a:0:50", 51), ("a:-99<10", 15)]) == calls_of("a:0:50")
}

// The minutes before one call and in it, its pier, and whether its arrival is uncertain.
data Stay { away: Minutes, stays: Minutes, is_at_a: Bool, is_unheard: Bool }
data Part { stays: List<Stay>, is_open: Bool }
type Minutes = Int where 1 <= it <= 4

fn logbook_of(part: Part) -> Logbook {
  var logged = List<Call>(), at = noon
  for index, stay in part.stays {
    arrived = Timing {
      at: at + 1m * stay.away,
      unheard_since: if stay.is_unheard { at } else { none },
    }

    at = arrived.at + 1m * stay.stays
    is_open = part.is_open and index == part.stays.size - 1
    logged.push(Call {
      pier: if stay.is_at_a { "a" } else { "b" },
      arrived,
      departed: if is_open { none } else { Timing { at } },
    })
  }

  Logbook { mmsi: 1, calls: logged, last_heard: at }
}

test "however her numbers overlap, no time that was heard is lost, and only her last call is open" (
  parts: [Part; 3],
) {
  logbooks = parts.map(part => logbook_of(part))
  joined = join(1, logbooks).calls
  for at, call in joined {
    expect if call.departed is some(left) {
      call.arrived.at < left.at
    } else {
      at == joined.size - 1
    }
  }

  for logged in logbooks.flat_map(each => each.calls) {
    expect joined.any(call => {
      call.pier == logged.pier
        and (logged.departed is none or call.departed == logged.departed)
        and if logged.arrived.unheard_since is none {
          call.arrived == logged.arrived
        } else {
          call.arrived.at <= logged.arrived.at
        }
    })
  }
}
