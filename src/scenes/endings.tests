// A sailing ends at its last pier.
import server/scenarios
import /src/main { with_server }
import ./helpers/clients { broadcast, figures_on, marks_of, sailings_on, says }
import ./helpers/configs { harbor, scheduling }
import ./helpers/voyages { in_swell, losing, voyage }

with scenarios

const a1 = "A1 Moda: Kadıköy 08:00, Üsküdar 08:15, Beşiktaş 08:25"
const a2 = "A2 Moda: Beşiktaş 08:30, Ortaköy 08:40, Üsküdar 08:50, Beşiktaş 09:00"
const a1_past_uskudar = "A1 08:00:00 completed Moda - +0:00 +0:00 Üsküdar"

// She keeps the times of A1 and A2, but skips Üsküdar on the first and Ortaköy on the second.
const skipping_on_both =
  "Kadıköy 07:55-08:00, Beşiktaş 08:25-08:30, Üsküdar 08:49-08:50, Beşiktaş 09:00-09:05"

test "a sailing that skipped a pier ends at its last, though she calls at that one on her next" {
  with_server(scheduling(harbor, [a1, a2]), () => {
    broadcast(voyage(skipping_on_both))
    if each(false, true) { expect says("ASSIGN 2026-10-05 A1 Moda 08:00:00") == "OK 0" }
    expect sailings_on() == [a1_past_uskudar, "A2 08:30:00 completed Moda - +0:00 +0:00 Ortaköy"]
    expect figures_on() == "2026-10-05 2 0 0 0 0 2 5 0 0 100.0 0 71.4"
  })
}

test "a sailing whose middle call was missed in a swell ends at its last pier" {
  fixes = voyage("""
    Kadıköy 07:55-08:00, Üsküdar 08:14-08:15, Beşiktaş 08:25-08:30,
    Ortaköy 08:39-08:40, Üsküdar 08:49-08:50, Beşiktaş 09:00-09:05
    """)
  with_server(scheduling(harbor, [a1, a2]), () => {
    broadcast(in_swell(in_swell(fixes, "08:14", "08:15"), "08:39", "08:40"))
    expect sailings_on() == [
      "A1 08:00:00 completed Moda - +0:00 +0:00 -",
      "A2 08:30:00 completed Moda - +0:00 +0:00 -",
    ]
    expect marks_of("A1") == "on_time not_seen on_time"
  })
}

test "a sailing ends at its last pier if the boat goes on to cover another's" {
  with_server(scheduling(harbor, [a1, a2.replace("Moda", "Suadiye")]), () => {
    broadcast(voyage("""
      Kadıköy 07:55-08:00, Beşiktaş 08:25-08:30, Ortaköy 08:39-08:40,
      Üsküdar 08:49-08:50, Beşiktaş 09:00-09:05
      """))
    expect sailings_on() == [a1_past_uskudar, "A2 08:30:00 completed Moda Suadiye +0:00 +0:00 -"]
  })
}

test "a sailing ends at its last pier if the boat goes on with no sailing" {
  with_server(scheduling(harbor, [a1]), () => {
    broadcast(voyage(skipping_on_both))
    expect sailings_on() == [a1_past_uskudar]
  })
}

test "an ended sailing isn't begun again at a pier that she skipped, though she set out early" {
  with_server(scheduling(harbor, [a1]), () => {
    broadcast(voyage("""
      Kadıköy 07:45-07:50, Beşiktaş 08:25-08:30,
      Üsküdar 08:39-08:40, Beşiktaş 08:50-08:55
      """))
    expect sailings_on() == ["A1 08:00:00 completed Moda - -10:00 +0:00 Üsküdar"]
  })
}

test "an early call at the last pier ends a sailing, unless her next is nearer to its own time" {
  (at_uskudar, row) = each(
    ("08:22", "A1 08:00:00 completed Moda - +0:00 -7:00 Üsküdar"),
    ("08:21", "A1 08:00:00 completed Moda - +0:00 +5:00 -"),
  )
  with_server(scheduling(harbor, [a1]), () => {
    broadcast(voyage("""
      Kadıköy 07:55-08:00, Beşiktaş 08:18-08:19,
      Üsküdar {at_uskudar}-08:23, Beşiktaş 08:30-08:35
      """))
    expect sailings_on() == [row]
  })
}

test "a far too early call at the last pier is an extra one, even if she isn't heard there again" {
  e2 = "E2 Moda: Kadıköy 08:00, Beşiktaş 08:25, Ortaköy 08:35, Üsküdar 08:55"
  fixes = voyage("""
    Kadıköy 07:55-08:00, Üsküdar 08:14-08:15, Beşiktaş 08:24-08:25,
    Ortaköy 08:34-08:35, Üsküdar 08:55-09:00
    """)
  with_server(scheduling(harbor, [e2]), () => {
    broadcast(fixes)
    expect marks_of("E2") == "on_time on_time on_time on_time"
  })

  with_server(scheduling(harbor, [e2]), () => {
    broadcast(losing(fixes, "08:40:00", "09:00:00"))
    expect sailings_on() == ["E2 08:00:00 partial Moda - +0:00 - -"]
    expect marks_of("E2") == "on_time on_time on_time not_seen"
  })
}
