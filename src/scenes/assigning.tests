// ASSIGN, and what becomes of it when the config changes.
import tasks
import server/scenarios
import /src/main { restart_with, with_server }
import ./helpers/clients {
  ask, broadcast, calls_on, corrections_on, figures_on, row_of, says, stops_of, try_asking,
}
import ./helpers/configs { example, example_and_k3, renaming, scheduling, suadiye }
import ./helpers/voyages { k1_way, losing, voyage }

with scenarios

test "an assigned departure may be up to two hours late" {
  (leaves, reply, row) = each(
    ("09:01", "OK 0", "completed Moda - +61:00 +61:00 -"),
    ("10:00", "OK 0", "completed Moda - +120:00 +120:00 -"),
    ("10:01", "ERR departure doesn't fit", "not_seen - - - - -"),
  )
  with_server(example, () => {
    broadcast(k1_way(leaves))
    expect row_of("K1") == "K1 08:00:00 not_seen - - - - -"
    expect says("ASSIGN 2026-10-05 K1 Moda {leaves}:00") == reply
    expect row_of("K1") == "K1 08:00:00 {row}"
    expect corrections_on()
      == if reply == "OK 0" { ["ayse K1 assign - Moda {leaves}:00"] } else { [] }
  })
}

// Each boat is on her own sailing, until a manager gives K1 to Suadiye.
fn with_swapped_boats(scenario: fn()) {
  with_server(example_and_k3, () => {
    broadcast(k1_way("08:01"), suadiye)
    broadcast(k1_way("08:09"))
    expect row_of("K1") == "K1 08:00:00 completed Moda - +9:00 +9:00 -"
    expect row_of("K3") == "K3 08:08:00 completed Suadiye - -7:00 -7:00 -"
    expect says("ASSIGN 2026-10-05 K1 Suadiye 08:01:00") == "OK 0"
    scenario()
  })
}

test "assigning one of two swapped boats puts the other right too" {
  with_swapped_boats(() => {
    expect row_of("K1") == "K1 08:00:00 completed Suadiye Moda +1:00 +1:00 -"
    expect row_of("K3") == "K3 08:08:00 completed Moda Suadiye +1:00 +1:00 -"
    expect calls_on()[0] == "Suadiye Kadıköy <07:56:00 08:01:00 - K1"
    expect figures_on() == "2026-10-05 2 0 1 0 2 0 6 0 0 100.0 0 100.0"
  })
}

test "a refused command gets the first refusal that applies, and changes nothing" {
  with_swapped_boats(() => {
    for (command, refusal) in [
      ("ASSIGN 2026-10-05 K3 Suadiye 08:01:00", "departure assigned to K1 on 2026-10-05"),
      ("ASSIGN 2026-10-05 K3 Moda 08:09:01", "no such departure"),
      ("ASSIGN 2026-10-05 K2 Moda 08:09:00", "departure doesn't fit"),
      ("ASSIGN 2026-10-05 K3 Fener 08:09:00", "no such vessel"),
      ("CANCEL 2026-10-04 K1 fog", "no such sailing on that day"),
      ("RESTORE 2026-10-05 K3", "nothing to restore"),
      ("ASSIGN 2026-10-05 K9 Fener 08:09:01", "no such sailing on that day"),
      ("ASSIGN 2026-10-05 K2 Suadiye 08:01:00", "departure doesn't fit"),
      ("ASSIGN 2026-10-05 K2 Moda 08:29:00", "no such departure"),  // That's her arrival.
      ("ASSIGN 2026-10-05 K1 Moda", "wrong arguments"),
      ("ASSIGN 2026-10-5 K1 Moda 08:09:00", "a date is written as 2027-03-01"),
    ] {
      expect says(command) == "ERR {refusal}"
    }

    for left in [
      "08:09", "8:09:00", "24:09:00", "08:09:00.000", "<<08:09:00", "<", "T08:09:00",
      "2026-10-05T08:09:00",
    ] {
      expect says("ASSIGN 2026-10-05 K9 Moda {left}") == "ERR wrong arguments"
    }

    expect corrections_on() == ["ayse K1 assign - Suadiye 08:01:00"]
    expect row_of("K1") == "K1 08:00:00 completed Suadiye Moda +1:00 +1:00 -"
  })
}

test "a departure is free again once its sailing's correction is replaced or restored" {
  with_swapped_boats(() => {
    expect says("ASSIGN 2026-10-05 K1 Suadiye <08:01:00") == "OK 0"
    expect says(
      each(
        "CANCEL 2026-10-05 K1 fog",
        "ASSIGN 2026-10-05 K1 Moda 08:09:00",
        "RESTORE 2026-10-05 K1",
      )
    ) == "OK 0"
    expect says("ASSIGN 2026-10-05 K3 Suadiye 08:01:00") == "OK 0"
    expect row_of("K3") == "K3 08:08:00 completed Suadiye - -7:00 -7:00 -"
  })
}

test "a run ends at the boat's next assigned departure, whichever was assigned first" {
  (k1, h1) = ("ASSIGN 2026-10-05 K1 Moda 08:00:00", "ASSIGN 2026-10-05 H1 Moda 08:04:00")
  config = scheduling(example, ["H1 Suadiye: Haydarpaşa 08:04, Karaköy 08:20"])
  with_server(config, () => {
    broadcast(k1_way("08:00"))
    expect ask(each("{k1}\n{h1}", "{h1}\n{k1}")) == ["OK 0", "OK 0"]
    expect row_of("H1") == "H1 08:04:00 completed Moda Suadiye +0:00 +0:00 -"
    expect row_of("K1") == "K1 08:00:00 partial Moda - +0:00 - -"
  })
}

test "an assigned sailing takes its trip from the day before's" {
  config = scheduling(example, [
    "N1 Moda: Kadıköy 23:55, Karaköy 24:15",
    "N2 Moda: Kadıköy 00:10, Karaköy 00:30",
  ])
  with_server(config, () => {
    broadcast(voyage("Kadıköy 23:50-23:56, Karaköy 24:16-24:18"))
    expect row_of("N1") == "N1 23:55:00 completed Moda - +1:00 +1:00 -"
    expect says("ASSIGN 2026-10-06 N2 Moda 2026-10-05T23:56:00") == "OK 0"
    expect row_of("N2", "2026-10-06") == "N2 00:10:00 completed Moda - -14:00 -14:00 -"
    expect row_of("N1") == "N1 23:55:00 not_seen - - - - -"
    expect calls_on() == ["Moda Kadıköy <23:50:00 23:56:00 - N2"]
    expect corrections_on("2026-10-06") == ["ayse N2 assign - Moda 2026-10-05T23:56:00"]
    expect says("ASSIGN 2026-10-05 N1 Moda 23:56:00")
      == "ERR departure assigned to N2 on 2026-10-06"
  })
}

test "a departure that nobody heard can be assigned, and stays untimed" {
  with_server(example, () => {
    broadcast(losing(k1_way("06:30"), "06:26:10", "06:30:50"))
    expect says("ASSIGN 2026-10-05 K1 Moda {each("<", "")}06:31:00") == "OK 0"
    expect stops_of("K1")[0] == "Kadıköy 08:00:00 <06:25:00 <06:31:00 - untimed"
    expect corrections_on() == ["ayse K1 assign - Moda 06:31:00"]
  })
}

test "of managers who assign one departure at once, one gets it and the other is told so" {
  with_server(example_and_k3, () => {
    broadcast(k1_way("08:09"))
    var replies = List<Text?>()
    simulate(only: [], () => {
      replies =
        tasks.map(["K1", "K3"], name => try_asking(name, "ASSIGN 2026-10-05 {name} Moda 08:09:00"))
    })

    winner = if replies[0] == "OK 0" { "K1" } else { "K3" }
    expect replies.has("OK 0") and replies.has("ERR departure assigned to {winner} on 2026-10-05")
    expect corrections_on() == ["ayse {winner} assign - Moda 08:09:00"]
  })
}

test "a correction follows a renamed pier and vessel, and is ignored once it doesn't fit" {
  with_server(example, () => {
    broadcast(k1_way("09:01"))
    expect says("ASSIGN 2026-10-05 K1 Moda 09:01:00") == "OK 0"
    renamed = renaming(example.replace("Moda", "Fener"), "Kadıköy", "Rıhtım")
    restart_with(renamed)
    expect row_of("K1") == "K1 08:00:00 completed Fener - +61:00 +61:00 -"
    expect corrections_on() == ["ayse K1 assign - Fener 09:01:00"]
    if each(false, true) { expect says("ASSIGN 2026-10-05 K1 Fener 09:01:00") == "OK 0" }

    listed = corrections_on()
    restart_with(renamed.replace("08:0", "12:0").replace("08:20", "12:20"))
    expect row_of("K1") == "K1 12:00:00 not_seen - - - - -"
    expect corrections_on() == listed
    expect says("RESTORE 2026-10-05 K1") == "OK 0"
  })
}

test "a correction that the matching ignores still holds its departure, until it's restored" {
  config = each(
    example_and_k3.replace(`"K1"`, `"K9"`),
    example_and_k3.replace(`"mon", `, ""),
    example_and_k3.replace("08:00", "05:00").replace("08:04", "05:04").replace("08:20", "05:20"),
  )
  with_swapped_boats(() => {
    restart_with(config)
    replies = ask("SAILINGS 2026-10-05\nCALLS 2026-10-05")
    assignment = "ASSIGN 2026-10-05 K3 Suadiye 08:01:00"
    expect says(assignment) == "ERR departure assigned to K1 on 2026-10-05"
    expect says("RESTORE 2026-10-05 K1") == "OK 0"
    expect ask("SAILINGS 2026-10-05\nCALLS 2026-10-05") == replies
    expect says(assignment) == "OK 0"
  })
}

test "a correction is ignored while its vessel is out of the fleet" {
  with_swapped_boats(() => {
    restart_with(example_and_k3.replace("271000002", "271000003"))
    expect row_of("K1") == "K1 08:00:00 completed Moda - +9:00 +9:00 -"
    expect corrections_on() == ["ayse K1 assign - 271000002 08:01:00"]
    restart_with(example_and_k3)
    expect row_of("K1") == "K1 08:00:00 completed Suadiye Moda +1:00 +1:00 -"
  })
}
