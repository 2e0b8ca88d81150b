// What a boat is credited with when her reports are lost for a while.
import server/scenarios { kill, start }
import /src/geo { Fix }
import /src/main { with_server }
import ./helpers/clients { broadcast, figures_on, row_of, sailings_on, says, stops_of }
import ./helpers/configs { example, harbor, out_line, scheduling }
import ./helpers/voyages { in_swell, losing, moment, voyage }

with scenarios

// Moda leaves Haydarpaşa on time, and is unheard after 08:08:50 until `heard_again`.
fn slow_to_karakoy(heard_again: Str, arrives: Str) -> List<Fix> {
  voyage("Kadıköy 07:55-08:00, Haydarpaşa 08:03-08:04, Karaköy {arrives}-09:12")
    .filter(fix => fix.at <= moment("08:08:50") or fix.at >= moment(heard_again))
}

test "an outage that may hide a round trip doesn't make a sailing late" {
  with_server(example, () => {
    broadcast(slow_to_karakoy("09:05:00", "09:10"))
    expect stops_of("K1")[2] == "Karaköy 08:20:00 09:10:00 - - untimed"
    expect row_of("K1") == "K1 08:00:00 completed Moda - +0:00 - -"
    expect figures_on() == "2026-10-05 1 0 1 0 0 0 2 0 0 100.0 0 100.0"
  })
}

test "a boat is still late if she was heard all the way, or lost only 15 minutes" {
  (heard_again, arrives, delay) =
    each(("08:09:00", "09:10", "+50:00"), ("08:30:00", "08:35", "+15:00"))
  with_server(example, () => {
    broadcast(slow_to_karakoy(heard_again, arrives))
    expect stops_of("K1")[2] == "Karaköy 08:20:00 {arrives}:00 - {delay} late"
  })
}

const three_crossings: List<Text> = [
  "S1 Moda: Kadıköy 08:00, Karaköy 08:20",
  "S2 Moda: Karaköy 08:25, Haydarpaşa 08:40",
  "S3 Moda: Haydarpaşa 08:45, Karaköy 09:00",
]

fn three_crossings_on_time() -> List<Fix> {
  voyage("""
    Kadıköy 07:55-08:00, Karaköy 08:20-08:25,
    Haydarpaşa 08:40-08:45, Karaköy 09:00-09:05
    """)
}

const only_s3: List<Text> = [
  "S1 08:00:00 not_seen - - - - -",
  "S2 08:25:00 not_seen - - - - -",
  "S3 08:45:00 completed Moda - +0:00 +0:00 -",
]

test "a call that's missed in an outage or a swell doesn't cost a boat her next sailings" {
  on_time = three_crossings_on_time()
  fixes = each(losing(on_time, "08:19:00", "08:25:50"), in_swell(on_time, "08:20", "08:25"))
  with_server(scheduling(harbor, three_crossings), () => {
    broadcast(fixes)
    expect sailings_on() == only_s3
  })
}

test "a missed call doesn't cost a boat her next sailing, though she's later on that one" {
  fixes = voyage("""
    Kadıköy 07:55-08:01, Karaköy 08:21-08:25,
    Haydarpaşa 08:40-08:47, Karaköy 09:02-09:07
    """)
  with_server(scheduling(harbor, three_crossings), () => {
    broadcast(losing(fixes, "08:19:00", "08:25:50"))
    expect row_of("S3") == "S3 08:45:00 completed Moda - +2:00 +2:00 -"
  })
}

test "a missed call on an assigned sailing doesn't cost a boat her next, unless that's canceled" {
  with_server(scheduling(harbor, three_crossings), () => {
    broadcast(losing(three_crossings_on_time(), "08:19:00", "08:25:50"))
    expect says("ASSIGN 2026-10-05 S1 Moda 08:00:00") == "OK 0"
    expect sailings_on() == only_s3
    expect says("CANCEL 2026-10-05 S3 fog") == "OK 0"
    expect row_of("S1") == "S1 08:00:00 completed Moda - +0:00 - -"
  })
}

test "a boat with no later sailing completes hers by way of an extra call" {
  with_server(scheduling(harbor, three_crossings[..1]), () => {
    broadcast(voyage("Kadıköy 07:55-08:00, Haydarpaşa 08:40-08:45, Karaköy 09:00-09:05"))
    expect sailings_on() == ["S1 08:00:00 completed Moda - +0:00 +40:00 -"]
  })
}

const back_to_uskudar: List<Text> = [
  "S1 Moda: Kadıköy 08:00, Üsküdar 08:15, Beşiktaş 08:25",
  "S2 Moda: Beşiktaş 08:30, Üsküdar 08:40",
  "S3 Moda: Üsküdar 08:45, Beşiktaş 08:55",
]

fn waiting_at_uskudar() -> List<Fix> {
  voyage("Kadıköy 07:55-08:00, Üsküdar 08:14-08:45, Beşiktaş 08:55-09:00")
}

test "an outage that begins and ends at one pier doesn't cost her the next sailing from there" {
  fixes = waiting_at_uskudar()
  with_server(scheduling(harbor, back_to_uskudar), () => {
    broadcast(losing(fixes, each("08:14:10", "08:14:40"), "08:41:00"))
    expect row_of("S3") == "S3 08:45:00 completed Moda - +0:00 +0:00 -"
  })

  // This boat was heard to lie there all the while.
  with_server(scheduling(harbor, back_to_uskudar), () => {
    broadcast(fixes)
    expect row_of("S1") == "S1 08:00:00 completed Moda - +0:00 +30:00 -"
  })
}

test "an outage in the middle of a call still counts after the server is killed in that call" {
  fixes = losing(waiting_at_uskudar(), "08:15:00", "08:41:00")
  with_server(scheduling(harbor, back_to_uskudar), () => {
    broadcast(fixes.filter(fix => fix.at < moment("08:43")))
    kill()
    start([])
    broadcast(fixes.filter(fix => fix.at >= moment("08:43")))
    expect sailings_on() == [
      "S1 08:00:00 partial Moda - +0:00 - -",
      "S2 08:30:00 not_seen - - - - -",
      "S3 08:45:00 completed Moda - +0:00 +0:00 -",
    ]
  })
}

const back_line = "L2 Moda: Ortaköy 08:40, Beşiktaş 08:50, Üsküdar 09:00, Kadıköy 09:15"

// She keeps the times of L1 and L2, apart from these stays between her calls at Üsküdar.
fn out_and_back(turn: Str) -> List<Fix> {
  voyage(
    "Kadıköy 07:55-08:00, Üsküdar 08:14-08:15, {turn}, Üsküdar 08:59-09:00, Kadıköy 09:15-09:20"
  )
}

test "an outage that hides a boat's turn doesn't have her skip the pier where she turned" {
  fixes = out_and_back("Beşiktaş 08:24-08:25, Ortaköy 08:35-08:40, Beşiktaş 08:49-08:50")
  with_server(scheduling(harbor, [out_line, back_line]), () => {
    broadcast(losing(fixes, "08:20:00", "08:45:00"))
    expect sailings_on()
      == ["L1 08:00:00 partial Moda - +0:00 - -", "L2 08:40:00 partial Moda - - +0:00 -"]
  })
}

test "a boat that's heard to turn short skips that pier both ways" {
  with_server(scheduling(harbor, [out_line, back_line]), () => {
    broadcast(out_and_back("Beşiktaş 08:49-08:50"))
    expect sailings_on() == [
      "L1 08:00:00 partial Moda - +0:00 - Ortaköy",
      "L2 08:40:00 partial Moda - - +0:00 Ortaköy",
    ]
  })
}
