// Telling a substitute from a boat that is late on her own sailing.
import server/scenarios
import /src/main { with_server }
import ./helpers/clients { broadcast, figures_on, row_of, sailings_on, says }
import ./helpers/configs { harbor, scheduling, suadiye }
import ./helpers/voyages { k1_way, voyage }

with scenarios

const two_lines: List<Text> = [
  "U1 Suadiye: Kadıköy 07:48, Üsküdar 08:08",
  "U2 Suadiye: Üsküdar 08:15, Karaköy 08:35",
  "K1 Moda: Kadıköy 08:00, Karaköy 08:20",
]

test "two lines that run late are no substitution, unless a manager says so" {
  with_server(scheduling(harbor, two_lines), () => {
    broadcast(voyage("Kadıköy 07:55-08:12, Karaköy 08:32-08:37"))
    by_uskudar = voyage("Kadıköy 07:55-08:00, Üsküdar 08:20-08:27, Karaköy 08:47-08:52")
    broadcast(by_uskudar, suadiye)
    expect sailings_on() == [
      "U1 07:48:00 completed Suadiye - +12:00 +12:00 -",
      "K1 08:00:00 completed Moda - +12:00 +12:00 -",
      "U2 08:15:00 completed Suadiye - +12:00 +12:00 -",
    ]
    expect figures_on() == "2026-10-05 3 0 0 0 0 0 0 0 6 0.0 0 0.0"

    expect says("ASSIGN 2026-10-05 K1 Suadiye 08:00:00") == "OK 0"
    expect row_of("K1") == "K1 08:00:00 completed Suadiye Moda +0:00 +27:00 -"
  })
}

test "a late boat is no substitute on a sailing whose middle pier she passed" {
  sailings: List<Text> = [
    "D1 Suadiye: Kadıköy 07:40, Karaköy 08:00",
    "K1 Moda: Kadıköy 08:00, Haydarpaşa 08:04, Karaköy 08:20",
  ]
  with_server(scheduling(harbor, sailings), () => {
    broadcast(k1_way("08:20"))
    broadcast(voyage("Kadıköy 07:55-08:00, Karaköy 08:20-08:25"), suadiye)
    expect sailings_on() == [
      "D1 07:40:00 completed Suadiye - +20:00 +20:00 -",
      "K1 08:00:00 completed Moda - +20:00 +20:00 -",
    ]
  })
}

test "a boat that leaves her own line to run another is a substitute" {
  with_server(scheduling(harbor, two_lines), () => {
    broadcast(voyage("Kadıköy 07:55-08:00, Karaköy 08:20-08:25"), suadiye)
    expect row_of("K1") == "K1 08:00:00 completed Suadiye Moda +0:00 +0:00 -"
  })
}
