// Known limits, which README.md lists. These are the answers that the program gives, and not the
// ones that a manager would want.
import server/scenarios
import /src/main { with_server }
import ./helpers/clients { broadcast, calls_on, sailings_on, says }
import ./helpers/configs { harbor, moda, scheduling, suadiye }
import ./helpers/voyages { losing, voyage }

with scenarios

test "a very late boat reads as on time on her next sailing, until the first is assigned" {
  config = scheduling(harbor, [
    "R1 Moda: Üsküdar 08:00, Beşiktaş 08:08, Üsküdar 08:16",
    "R2 Moda: Üsküdar 08:20, Beşiktaş 08:28, Kadıköy 08:49",
  ])
  with_server(config, () => {
    broadcast(voyage("""
      Üsküdar 07:55-08:20, Beşiktaş 08:27-08:28, Üsküdar 08:36-08:40,
      Beşiktaş 08:47-08:48, Kadıköy 09:09-09:14
      """))
    expect sailings_on()
      == ["R1 08:00:00 partial Moda - - +20:00 -", "R2 08:20:00 partial Moda - +0:00 - Kadıköy"]

    expect says("ASSIGN 2026-10-05 R1 Moda 08:20:00") == "OK 0"
    expect sailings_on() == [
      "R1 08:00:00 completed Moda - +20:00 +20:00 -",
      "R2 08:20:00 completed Moda - +20:00 +20:00 -",
    ]
  })
}

test "an outage from one pier to another within a kilometre hides the call at the second" {
  config = scheduling(harbor, [
    "S1 Moda: Kadıköy 08:00, Haydarpaşa 08:04",
    "S2 Moda: Haydarpaşa 08:15, Karaköy 08:30",
  ])
  fixes = voyage("Kadıköy 07:55-08:00, Haydarpaşa 08:04-08:15, Karaköy 08:30-08:35")
  with_server(config, () => {
    broadcast(losing(fixes, "08:00:00", "08:05:50"))
    expect sailings_on() == ["S1 08:00:00 not_seen - - - - -", "S2 08:15:00 not_seen - - - - -"]
    expect calls_on() == ["Moda Kadıköy <07:55:00 <08:06:00 - -", "Moda Karaköy 08:30:00 - - -"]
  })

  with_server(config, () => {
    broadcast(fixes)
    expect sailings_on() == [
      "S1 08:00:00 completed Moda - +0:00 +0:00 -",
      "S2 08:15:00 completed Moda - +0:00 +0:00 -",
    ]
  })
}

test "a boat that fits exactly ten minutes better than the rostered one wins if her number is lower" {
  (rostered, on_time, late, row) = each(
    ("Suadiye", moda, suadiye, "K1 08:00:00 completed Moda Suadiye +0:00 +0:00 -"),
    ("Moda", suadiye, moda, "K1 08:00:00 completed Moda - +10:00 +10:00 -"),
  )
  with_server(scheduling(harbor, ["K1 {rostered}: Kadıköy 08:00, Karaköy 08:20"]), () => {
    broadcast(voyage("Kadıköy 07:55-08:00, Karaköy 08:20-08:25"), on_time)
    broadcast(voyage("Kadıköy 07:55-08:10, Karaköy 08:30-08:35"), late)
    expect sailings_on() == [row]
  })
}

test "a boat that left unheard and waits at her next pier gets an earlier sailing that didn't run" {
  config = scheduling(harbor, [
    "K0 Suadiye: Kadıköy 07:40, Üsküdar 08:05, Karaköy 08:20",
    "K1 Moda: Kadıköy 08:00, Üsküdar 08:25, Karaköy 08:40",
  ])
  fixes = voyage("Kadıköy 07:55-08:00, Üsküdar 08:18-08:25, Karaköy 08:40-08:45")
  with_server(config, () => {
    broadcast(losing(fixes, "07:55:40", "08:00:00"))
    expect sailings_on()
      == ["K0 07:40:00 completed Moda Suadiye - +20:00 -", "K1 08:00:00 not_seen - - - - -"]

    expect says("CANCEL 2026-10-05 K0 engine") == "OK 0"
    expect sailings_on()
      == ["K0 07:40:00 canceled - - - - -", "K1 08:00:00 completed Moda - - +0:00 -"]
  })
}
