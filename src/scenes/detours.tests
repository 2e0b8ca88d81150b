// Which stop a call serves, when a boat goes back or her route comes to a pier twice.
import server/scenarios
import /src/geo { Fix }
import /src/main { with_server }
import ./helpers/clients { broadcast, calls_on, marks_of, sailings_on, says, stops_of }
import ./helpers/configs { harbor, out_line, scheduling }
import ./helpers/voyages { losing, voyage }

with scenarios

// She keeps L1's first three times, and then makes these stays.
fn after_besiktas(stays: Str) -> List<Fix> {
  voyage("Kadıköy 07:55-08:00, Üsküdar 08:14-08:15, Beşiktaş 08:24-08:25, {stays}")
}

test "a boat that puts back to a middle pier and goes on completes her sailing, late" {
  with_server(scheduling(harbor, [out_line]), () => {
    broadcast(after_besiktas("Üsküdar 08:31-08:32, Ortaköy 08:42-08:47"))
    expect sailings_on() == ["L1 08:00:00 completed Moda - +0:00 +7:00 -"]
    expect calls_on()[3] == "Moda Üsküdar 08:31:00 08:32:00 - -"
  })
}

test "a boat that goes back to where she began has ended her sailing" {
  with_server(scheduling(harbor, [out_line]), () => {
    broadcast(after_besiktas("Kadıköy 08:45-08:46, Ortaköy 09:10-09:15"))
    expect sailings_on() == ["L1 08:00:00 partial Moda - +0:00 - Ortaköy"]
  })
}

test "a boat that puts back and then runs a later sailing of her own has ended the first" {
  with_server(scheduling(harbor, [out_line, "L3 Moda: Üsküdar 08:40, Ortaköy 08:50"]), () => {
    broadcast(after_besiktas("Üsküdar 08:31-08:40, Ortaköy 08:50-08:55"))
    expect sailings_on() == [
      "L1 08:00:00 partial Moda - +0:00 - Ortaköy",
      "L3 08:40:00 completed Moda - +0:00 +0:00 -",
    ]
  })
}

const round_trip =
  "R1 Moda: Kadıköy 08:00, Üsküdar 08:15, Beşiktaş 08:22, Üsküdar 08:29, Kadıköy 08:44"

test "after an outage on an out-and-back route, a call serves the stop that it's nearest to" {
  fixes = voyage("""
    Kadıköy 07:55-08:00, Üsküdar 08:14-08:15, Beşiktaş 08:21-08:22,
    Üsküdar 08:28-08:29, Kadıköy 08:44-08:49
    """)
  with_server(scheduling(harbor, [round_trip]), () => {
    broadcast(losing(fixes, "08:13:00", "08:22:50"))
    if each(false, true) { expect says("ASSIGN 2026-10-05 R1 Moda 08:00:00") == "OK 0" }
    expect marks_of("R1") == "on_time not_seen not_seen on_time on_time"
    expect stops_of("R1")[3] == "Üsküdar 08:29:00 08:28:00 08:29:00 +0:00 on_time"
  })
}

test "a boat that makes every stop late isn't taken to be on time for a later one" {
  with_server(scheduling(harbor, [round_trip]), () => {
    broadcast(voyage("""
      Kadıköy 07:55-08:00, Üsküdar 08:28-08:29, Beşiktaş 08:35-08:36,
      Üsküdar 08:42-08:43, Kadıköy 08:58-09:03
      """))
    expect stops_of("R1")[1..].map(row => row.ends_with(" +14:00 late")) == [true; 4]
  })
}

test "an extra call at a later stop's pier doesn't serve that stop" {
  e1 = "E1 Moda: Kadıköy 08:00, Beşiktaş 08:25, Ortaköy 08:35, Üsküdar 08:55, Kadıköy 09:10"
  with_server(scheduling(harbor, [e1]), () => {
    broadcast(voyage("""
      Kadıköy 07:55-08:00, Üsküdar 08:14-08:15, Beşiktaş 08:24-08:25,
      Ortaköy 08:34-08:35, Üsküdar 08:54-08:55, Kadıköy 09:10-09:15
      """))
    expect marks_of("E1") == "on_time on_time on_time on_time on_time"
  })
}

test "going back for a pier doesn't serve the route's return there" {
  r2 = """
    R2 Moda: Kadıköy 08:00, Üsküdar 08:15, Beşiktaş 08:25, Ortaköy 08:35,
    Beşiktaş 08:45, Üsküdar 08:55, Kadıköy 09:10
    """
  with_server(scheduling(harbor, [r2]), () => {
    broadcast(voyage("""
      Kadıköy 07:55-08:00, Beşiktaş 08:19-08:20, Üsküdar 08:26-08:27,
      Ortaköy 08:34-08:35, Beşiktaş 08:44-08:45, Üsküdar 08:54-08:55,
      Kadıköy 09:10-09:15
      """))
    expect sailings_on() == ["R2 08:00:00 completed Moda - +0:00 +0:00 -"]
    expect marks_of("R2") == "on_time not_seen early on_time on_time on_time on_time"
  })
}
