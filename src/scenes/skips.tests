// Whether a pier with no call is `skipped` or `not_seen`.
import server/scenarios { power_loss, start }
import /src/geo { Fix }
import /src/main { with_server }
import ./helpers/clients { broadcast, calls_on, figures_on, marks_of, row_of, stops_of }
import ./helpers/configs { example, noon_and_night, via_harem }
import ./helpers/voyages {
  moment, on_to_karakoy, one_report, position_of, to_haydarpasa, today, voyage,
}

with scenarios

fn expect_haydarpasa_not_seen() {
  expect stops_of("K1")[1] == "Haydarpaşa 08:04:00 - - - not_seen"
  expect row_of("K1") == "K1 08:00:00 completed Moda - +0:00 +0:00 -"
  expect figures_on() == "2026-10-05 1 0 1 0 0 0 2 0 0 100.0 0 100.0"
  expect calls_on() == ["Moda Kadıköy <07:55:00 08:00:00 - K1", "Moda Karaköy 08:20:00 - K1 -"]
}

test "a pier where a boat was once heard stopped isn't skipped, even across a restart" {
  with_server(example, () => {
    broadcast(to_haydarpasa() + one_report("08:03", "Haydarpaşa"))
    if each(false, true) {
      power_loss()
      start([])
    }

    broadcast(on_to_karakoy("08:06"))
    expect_haydarpasa_not_seen()
    power_loss()
    start([])
    expect_haydarpasa_not_seen()
  })
}

test "a pier where a boat lay in a swell isn't skipped" {
  with_server(example, () => {
    var swell = voyage("Haydarpaşa 08:03-08:05")
    for at, edit fix in swell {
      fix.speed = if at % 2 == 0 { 3 } else { 12 }
    }

    broadcast(to_haydarpasa() + swell + on_to_karakoy("08:05"))
    expect_haydarpasa_not_seen()
  })
}

test "it takes two knots or less, inside the pier's radius, to put a skip in doubt" {
  (metres_north, speed, mark) =
    each((0, 20, "not_seen"), (0, 21, "skipped"), (100, 0, "not_seen"), (110, 0, "skipped"))
  slowing = one_report("08:03", "Haydarpaşa", speed, metres_north)
  with_server(example, () => {
    broadcast(to_haydarpasa() + slowing + on_to_karakoy("08:03:10"))
    expect marks_of("K1") == "on_time {mark} on_time"
  })
}

test "a wild report from before a boat left doesn't excuse a skip" {
  with_server(example, () => {
    fixes = to_haydarpasa().map(fix => {
      if fix.at == moment("07:57") {
        Fix { ..fix, position: position_of("Haydarpaşa") }
      } else {
        fix
      }
    })

    broadcast(fixes + on_to_karakoy("08:03"))
    expect marks_of("K1") == "on_time skipped on_time"
  })
}

test "slowing at one pier doesn't excuse skipping another" {
  with_server(via_harem, () => {
    broadcast(to_haydarpasa() + one_report("08:03", "Haydarpaşa") + on_to_karakoy("08:06"))
    expect marks_of("K1") == "on_time not_seen skipped on_time"
    expect row_of("K1") == "K1 08:00:00 completed Moda - +0:00 +0:00 Harem"
  })
}

test "a first pier where a boat was heard stopped isn't skipped" {
  with_server(example, () => {
    broadcast(
      voyage("Karaköy 07:30-07:35, Kadıköy 07:57")
        + one_report("07:57", "Kadıköy")
        + voyage("Kadıköy 08:00, Haydarpaşa 08:03-08:04, Karaköy 08:20-08:22")
    )
    expect marks_of("K1") == "not_seen on_time on_time"
    expect row_of("K1") == "K1 08:00:00 partial Moda - - +0:00 -"
  })
}

test "a first pier that a boat left 61 minutes late isn't skipped" {
  with_server(example, () => {
    broadcast(voyage("Kadıköy 07:55-09:01, Haydarpaşa 09:03-09:04, Karaköy 09:20-09:22"))
    expect marks_of("K1") == "not_seen late late"
    expect row_of("K1") == "K1 08:00:00 partial Moda - - +60:00 -"
  })
}

test "a first pier that a boat left 16 minutes early is skipped" {
  with_server(example, () => {
    broadcast(voyage("Kadıköy 07:40-07:44, Haydarpaşa 07:50-08:04, Karaköy 08:20-08:22"))
    expect marks_of("K1") == "skipped on_time on_time"
  })
}

test "a last pier where a boat was heard stopped isn't skipped" {
  with_server(example, () => {
    broadcast(
      voyage("Kadıköy 07:55-08:00, Haydarpaşa 08:03-08:04, Karaköy 08:20")
        + one_report("08:20", "Karaköy")
        + voyage("Karaköy 08:23, Kadıköy 08:43-08:45")
    )
    expect marks_of("K1") == "on_time on_time not_seen"
    expect row_of("K1") == "K1 08:00:00 partial Moda - +0:00 - -"
  })
}

// Moda calls at Haydarpaşa, passes Karaköy at speed, and lies at anchor off it until this time.
fn past_karakoy_until(clock: Str) -> List<Fix> {
  voyage("Kadıköy 07:55-08:00, Haydarpaşa 08:03-08:04, Karaköy 08:20, anchorage 08:24-{clock}")
}

test "a last pier that a boat was heard to pass is skipped, though it makes no next call" {
  (heard_until, mark) = each(("10:22:00", "skipped"), ("10:19:00", "not_seen"))
  with_server(example, () => {
    broadcast(past_karakoy_until(heard_until))
    expect marks_of("K1") == "on_time on_time {mark}"
  })
}

test "a boat that falls silent at a pier hasn't skipped the rest, unless it's heard there later" {
  with_server(example, () => {
    broadcast(to_haydarpasa() + voyage("Haydarpaşa 08:03-08:04"))
    expect marks_of("K1") == "on_time on_time not_seen"
    broadcast(one_report("10:21", "Haydarpaşa"))
    expect marks_of("K1") == "on_time on_time skipped"
  })
}

test "a pier where a boat is still lying isn't listed as skipped" {
  with_server(noon_and_night, () => {
    broadcast(voyage("Kadıköy 11:28-11:30, Haydarpaşa 11:34-11:35", today))
    expect stops_of("K1", today)[1] == "Haydarpaşa 11:35:00 11:34:00 - - untimed"
    expect row_of("K1", today) == "K1 11:30:00 running Moda - +0:00 - -"
  })
}

test "a pier that a boat took out of order isn't skipped" {
  with_server(via_harem, () => {
    broadcast(voyage("""
      Kadıköy 07:55-08:00, Harem 08:06-08:07,
      Haydarpaşa 08:11-08:12, Karaköy 08:24-08:26
      """))
    expect marks_of("K1") == "on_time not_seen early on_time"
    expect row_of("K1") == "K1 08:00:00 completed Moda - +0:00 +4:00 -"
  })
}
