// These tests run the real main on a simulated network, disk and clock.
import tasks
import server/scenarios {
  checkpoint, close, kill, power_loss, send_sigterm, set_disk_fault, start, wait, write_bytes,
  write_bytes_until, write_file,
}
import ./geo { Fix }
import ./scenes/helpers/clients {
  ask, broadcast, calls_on, corrections_on, figures_on, forward, forward_all, marks_of, row_of,
  rows, says, stats, stops_of, tagged_lines, token,
}
import ./scenes/helpers/configs {
  example, example_and_k3, moda, noon_and_night, numbering, renaming, scheduling, suadiye,
  via_harem,
}
import ./scenes/helpers/voyages {
  Landing, Move, crossing, crossing_calls, delayed, drawn_voyage, k1_way, losing, moment,
  moored_with_strays, on_to_karakoy, one_report, position_of, to_haydarpasa, today, voyage,
}

with scenarios

const server_settings: [Str] = [
  "TOKENS=ayse:{token}",
  "--config",
  "config.json",
  "--data",
  "data",
  "--ais",
  "127.0.0.1:10110",
  "--listen",
  "127.0.0.1:8090",
]

pub fn with_server(config: Str, scenario: fn()) {
  scenarios.run(main, settings: server_settings, files: [("config.json", config)], scenario)
}

test "a shutdown doesn't wait for an idle manager" {
  with_server(noon_and_night, () => {
    expect write_bytes("manager", "LOGIN {token}\n", 1s).bytes() == "OK 0\n"
    since = checkpoint()
    send_sigterm()
    expect since.exit_codes() == [0] and checkpoint().at - since.at < 1000
  })
}

test "a vessel's calls are kept when it leaves the fleet, or its pier is renamed" {
  with_server(noon_and_night, () => {
    broadcast(crossing())
    send_sigterm()
    write_file(
      "config.json",
      noon_and_night.replace("271000001", "271000003").replace("Karaköy", "Galata"),
    )
    start([])
    expect calls_on(today)
      == ["271000001 Kadıköy <11:30:00 11:32:00 - -", "271000001 Karaköy 11:40:00 - - -"]
  })
}

test "a mistake in the config stops the server from starting" {
  broken = noon_and_night.replace("11:35", "11:25")
  scenarios.run(
    main,
    autostart: false,
    settings: server_settings,
    files: [("config.json", broken)],
    () => {
      since = checkpoint()
      start([])
      expect since.exit_codes() == [2] and since.was_logged("sailing K1 has 11:25 after 11:30")
    },
  )
}

pub fn restart_with(config: Str) {
  send_sigterm()
  write_file("config.json", config)
  start([])
}

fn config_with_gar() -> Text { renaming(example, "Haydarpaşa", "Gar") }

test "a renamed pier keeps its calls, whether they're over, in progress or just beginning" {
  fixes = k1_way("08:00")
  renamed_at = moment(each("08:30:00", "08:03:30", "08:03:00"))
  with_server(example, () => {
    broadcast(fixes.filter(fix => fix.at <= renamed_at))
    restart_with(config_with_gar())
    broadcast(fixes.filter(fix => fix.at > renamed_at))
    expect stops_of("K1")[1] == "Gar 08:04:00 08:03:00 08:04:00 +0:00 on_time"
    expect calls_on()[1] == "Moda Gar 08:03:00 08:04:00 K1 K1"

    // The log itself is as it was.
    restart_with(example)
    expect calls_on()[1] == "Moda Haydarpaşa 08:03:00 08:04:00 K1 K1"
  })
}

test "a renamed pier keeps the note that a boat slowed there" {
  with_server(example, () => {
    broadcast(to_haydarpasa() + one_report("08:03", "Haydarpaşa") + on_to_karakoy("08:06"))
    restart_with(config_with_gar())
    expect stops_of("K1")[1] == "Gar 08:04:00 - - - not_seen"
  })
}

test "a former name that's another pier's stops the server from starting" {
  with_server(example, () => {
    since = checkpoint()
    restart_with(config_with_gar().replace("Haydarpaşa", "Karaköy"))
    expect since.exit_codes() == [0, 2] and since.was_logged("Karaköy")
  })
}

// What managers read after a restart that comes between these reports, and again at the end.
fn replies_across(first: Str, earlier: [Fix], second: Str, later: [Fix]) -> List<Text> {
  commands = ["FLEET", "CALLS 2026-10-05", "SAILINGS 2026-10-05", "STOPS 2026-10-05 K1"].join("\n")
  var replies = List<Text>()
  with_server(first, () => {
    broadcast(earlier)
    restart_with(second)
    replies += ask(commands)
    broadcast(later)
    replies += ask(commands)
  })

  replies
}

test "after any renaming, at any time, the replies are as if the piers had always had those names" (
  moves: [Move; 8],
  cut: u8,
  is_renamed: [Bool; 4],
) {
  var renamed = via_harem, always = via_harem
  for at, landing in Landing.all {
    if not is_renamed[at] { continue }
    renamed = renaming(renamed, landing.former, landing.current)
    always = always.replace(landing.former, landing.current)
  }

  fixes = drawn_voyage(moves)
  (earlier, later) = (fixes.first_items(cut), fixes[min(Int(cut), fixes.size)..])
  expect replies_across(via_harem, earlier, renamed, later)
    == replies_across(always, earlier, always, later)
}

test "corrections are listed under their sailings' date, oldest first, and survive a power loss" {
  with_server(example, () => {
    expect says("CANCEL 2026-10-05 K2 fog") == "OK 0"
    wait(1m)
    expect ask("CANCEL 2026-10-05 K1 fog\nCANCEL 2030-01-01 K2 works\nRESTORE 2026-10-05 K2")
      == ["OK 0", "OK 0", "OK 0"]
    power_loss()
    start([])
    expect ask("CORRECTIONS 2026-10-05") == [
      "OK 4",
      "made manager sailing action reason vessel departed",
      "2027-03-01T12:00:00 ayse K2 cancel fog - -",
      "2027-03-01T12:01:00 ayse K1 cancel fog - -",
      "2027-03-01T12:01:00 ayse K2 restore - - -",
    ]
    expect corrections_on("2030-01-01") == ["ayse K2 cancel works - -"]
    expect corrections_on("2026-10-06").is_empty()
  })
}

test "one RESTORE withdraws a sailing's correction, however many that replaced" {
  with_server(example, () => {
    expect ask("CANCEL 2026-10-05 K1 fog\nCANCEL 2026-10-05 K1 wind") == ["OK 0", "OK 0"]
    expect says("RESTORE {each("2026-10-05 K2", "2026-10-06 K1")}") == "ERR nothing to restore"
    expect ask("RESTORE 2026-10-05 K1\nRESTORE 2026-10-05 K1") == ["OK 0", "ERR nothing to restore"]
  })
}

test "a refused CANCEL or RESTORE isn't listed, and leaves the connection open" {
  (command, refusal) = each(
    ("CANCEL 2026-10-04 K1 fog", "no such sailing on that day"),
    ("CANCEL 2026-10-04 K,2 fog", "no such sailing on that day"),
    ("CANCEL 2026-10-04 K2", "wrong arguments"),
    ("CANCEL 2026-10-04 K2 thick fog", "wrong arguments"),
    ("CANCEL 2026-10-04 K1 fog,wind", "wrong arguments"),
    ("CANCEL 2026-10-04 K2 -", "wrong arguments"),
    ("CANCEL 2026-10-04 K2 {"f".repeat(65)}", "wrong arguments"),
    ("CANCEL 2026-10-32 K2 fog", "a date is written as 2027-03-01"),
    ("RESTORE 2026-10-04 K1", "nothing to restore"),
    ("RESTORE 2026-10-04 {"K".repeat(1_000)}", "nothing to restore"),
    ("RESTORE 2026-10-04", "wrong arguments"),
    ("CORRECTIONS", "wrong arguments"),
  )
  with_server(example, () => {
    expect says(command) == "ERR {refusal}"
    expect corrections_on("2026-10-04").is_empty()
  })
}

test "a correction that can't be saved is refused, and can be made later" {
  with_server(example, () => {
    set_disk_fault(:full)
    expect says("CANCEL 2026-10-05 K1 fog") == "ERR try later"
    expect says("CANCEL 2026-10-04 K1 fog") == "ERR no such sailing on that day"
    expect corrections_on().is_empty()
    set_disk_fault(:ok)
    wait(1m)
    expect says("CANCEL 2026-10-05 K1 wind") == "OK 0"
    expect corrections_on() == ["ayse K1 cancel wind - -"]
  })
}

test "a correction keeps its maker's name, as one word, when the token has passed to another" {
  with_server(example, () => {
    expect says("CANCEL 2026-10-05 K1 fog") == "OK 0"
    send_sigterm()
    start(["TOKENS=Can Öz:{token}"])
    expect says("RESTORE 2026-10-05 K1") == "OK 0"
    expect corrections_on() == ["ayse K1 cancel fog - -", "Can_Öz K1 restore - - -"]
  })
}

test "sailings on the first and last dates can be corrected" {
  day = each("0000-01-01", "9999-12-31")
  with_server(noon_and_night, () => {
    expect says("CANCEL {day} N1 fog") == "OK 0"
    expect says("ASSIGN {day} N1 Moda {each("00:00:00", "23:59:59")}") == "ERR no such departure"
    expect corrections_on(day) == ["ayse N1 cancel fog - -"]
  })
}

test "a canceled sailing counts against what was delivered, until it's restored" {
  with_server(example, () => {
    broadcast(k1_way("08:00"))
    expect figures_on() == "2026-10-05 1 0 1 0 0 0 3 0 0 100.0 0 100.0"
    expect says("CANCEL 2026-10-05 K2 fog") == "OK 0"
    kill()
    start([])
    expect figures_on() == "2026-10-05 1 0 0 0 0 0 3 0 0 100.0 1 60.0"
    expect row_of("K2") == "K2 08:30:00 canceled - - - - -"
    expect stops_of("K2") == ["Karaköy 08:30:00 - - - canceled", "Kadıköy 08:50:00 - - - canceled"]
    expect row_of("K2", "2026-10-06") == "K2 08:30:00 not_seen - - - - -"
    expect says("RESTORE 2026-10-05 K2") == "OK 0"
    expect figures_on() == "2026-10-05 1 0 1 0 0 0 3 0 0 100.0 0 100.0"
    expect corrections_on() == ["ayse K2 cancel fog - -", "ayse K2 restore - - -"]
  })
}

test "another sailing may take a canceled one's trips" {
  with_server(example_and_k3, () => {
    broadcast(k1_way("08:09"))
    expect row_of("K1") == "K1 08:00:00 completed Moda - +9:00 +9:00 -"
    expect says("CANCEL 2026-10-05 K1 engine") == "OK 0"
    expect row_of("K1") == "K1 08:00:00 canceled - - - - -"
    expect row_of("K3") == "K3 08:08:00 completed Moda Suadiye +1:00 +1:00 -"
    expect calls_on()[1] == "Moda Haydarpaşa 08:12:00 08:13:00 K3 K3"
  })
}

test "the next day's sailing may take a canceled sailing's trips" {
  with_server(noon_and_night, () => {
    broadcast(voyage("Kadıköy 23:58-24:01, Karaköy 24:10-24:11", "2027-02-28"))
    expect says("CANCEL 2027-02-28 N1 fog") == "OK 0"
    expect row_of("N2", today) == "N2 00:05:00 completed Moda Suadiye -4:00 -5:00 -"
  })
}

test "a future sailing that's canceled isn't open, and is in the total" {
  with_server(example, () => {
    expect says("CANCEL 2030-01-01 K1 works") == "OK 0"
    expect rows("PUNCTUALITY 2030-01-01 2030-01-02") == [
      "2030-01-01 0 0 0 1 0 0 0 0 0 - 1 0.0",
      "2030-01-02 0 0 0 2 0 0 0 0 0 - 0 -",
      "total 0 0 0 3 0 0 0 0 0 - 1 0.0",
    ]
  })
}

test "an assigned departure may be up to two hours late" {
  (leaves, reply, row) = each(
    ("09:01", "OK 0", "completed Moda - +61:00 +61:00 -"),
    ("10:00", "OK 0", "completed Moda - +120:00 +120:00 -"),
    ("10:01", "ERR departure doesn't fit", "not_seen - - - - -"),
  )
  with_server(example, () => {
    broadcast(k1_way(leaves))
    expect row_of("K1") == "K1 08:00:00 not_seen - - - - -"
    expect says("ASSIGN 2026-10-05 K1 Moda {leaves}:00") == reply
    expect row_of("K1") == "K1 08:00:00 {row}"
    expect corrections_on()
      == if reply == "OK 0" { ["ayse K1 assign - Moda {leaves}:00"] } else { [] }
  })
}

// Each boat is on her own sailing, until a manager gives K1 to Suadiye.
fn with_swapped_boats(scenario: fn()) {
  with_server(example_and_k3, () => {
    broadcast(k1_way("08:01"), suadiye)
    broadcast(k1_way("08:09"))
    expect row_of("K1") == "K1 08:00:00 completed Moda - +9:00 +9:00 -"
    expect row_of("K3") == "K3 08:08:00 completed Suadiye - -7:00 -7:00 -"
    expect says("ASSIGN 2026-10-05 K1 Suadiye 08:01:00") == "OK 0"
    scenario()
  })
}

test "assigning one of two swapped boats puts the other right too" {
  with_swapped_boats(() => {
    expect row_of("K1") == "K1 08:00:00 completed Suadiye Moda +1:00 +1:00 -"
    expect row_of("K3") == "K3 08:08:00 completed Moda Suadiye +1:00 +1:00 -"
    expect calls_on()[0] == "Suadiye Kadıköy <07:56:00 08:01:00 - K1"
    expect figures_on() == "2026-10-05 2 0 1 0 2 0 6 0 0 100.0 0 100.0"
  })
}

test "a refused command gets the first refusal that applies, and changes nothing" {
  with_swapped_boats(() => {
    for (command, refusal) in [
      ("ASSIGN 2026-10-05 K3 Suadiye 08:01:00", "departure assigned to K1 on 2026-10-05"),
      ("ASSIGN 2026-10-05 K3 Moda 08:09:01", "no such departure"),
      ("ASSIGN 2026-10-05 K2 Moda 08:09:00", "departure doesn't fit"),
      ("ASSIGN 2026-10-05 K3 Fener 08:09:00", "no such vessel"),
      ("CANCEL 2026-10-04 K1 fog", "no such sailing on that day"),
      ("RESTORE 2026-10-05 K3", "nothing to restore"),
      ("ASSIGN 2026-10-05 K9 Fener 08:09:01", "no such sailing on that day"),
      ("ASSIGN 2026-10-05 K2 Suadiye 08:01:00", "departure doesn't fit"),
      ("ASSIGN 2026-10-05 K2 Moda 08:29:00", "no such departure"),  // That's her arrival.
      ("ASSIGN 2026-10-05 K1 Moda", "wrong arguments"),
      ("ASSIGN 2026-10-5 K1 Moda 08:09:00", "a date is written as 2027-03-01"),
    ] {
      expect says(command) == "ERR {refusal}"
    }

    for left in [
      "08:09", "8:09:00", "24:09:00", "08:09:00.000", "<<08:09:00", "<", "T08:09:00",
      "2026-10-05T08:09:00",
    ] {
      expect says("ASSIGN 2026-10-05 K9 Moda {left}") == "ERR wrong arguments"
    }

    expect corrections_on() == ["ayse K1 assign - Suadiye 08:01:00"]
    expect row_of("K1") == "K1 08:00:00 completed Suadiye Moda +1:00 +1:00 -"
  })
}

test "a departure is free again once its sailing's correction is replaced or restored" {
  with_swapped_boats(() => {
    expect says("ASSIGN 2026-10-05 K1 Suadiye <08:01:00") == "OK 0"
    expect says(
      each(
        "CANCEL 2026-10-05 K1 fog",
        "ASSIGN 2026-10-05 K1 Moda 08:09:00",
        "RESTORE 2026-10-05 K1",
      )
    ) == "OK 0"
    expect says("ASSIGN 2026-10-05 K3 Suadiye 08:01:00") == "OK 0"
    expect row_of("K3") == "K3 08:08:00 completed Suadiye - -7:00 -7:00 -"
  })
}

test "a run ends at the boat's next assigned departure, whichever was assigned first" {
  (k1, h1) = ("ASSIGN 2026-10-05 K1 Moda 08:00:00", "ASSIGN 2026-10-05 H1 Moda 08:04:00")
  config = scheduling(example, ["H1 Suadiye: Haydarpaşa 08:04, Karaköy 08:20"])
  with_server(config, () => {
    broadcast(k1_way("08:00"))
    expect ask(each("{k1}\n{h1}", "{h1}\n{k1}")) == ["OK 0", "OK 0"]
    expect row_of("H1") == "H1 08:04:00 completed Moda Suadiye +0:00 +0:00 -"
    expect row_of("K1") == "K1 08:00:00 partial Moda - +0:00 - -"
  })
}

test "an assigned sailing takes its trip from the day before's" {
  config = scheduling(example, [
    "N1 Moda: Kadıköy 23:55, Karaköy 24:15",
    "N2 Moda: Kadıköy 00:10, Karaköy 00:30",
  ])
  with_server(config, () => {
    broadcast(voyage("Kadıköy 23:50-23:56, Karaköy 24:16-24:18"))
    expect row_of("N1") == "N1 23:55:00 completed Moda - +1:00 +1:00 -"
    expect says("ASSIGN 2026-10-06 N2 Moda 2026-10-05T23:56:00") == "OK 0"
    expect row_of("N2", "2026-10-06") == "N2 00:10:00 completed Moda - -14:00 -14:00 -"
    expect row_of("N1") == "N1 23:55:00 not_seen - - - - -"
    expect calls_on() == ["Moda Kadıköy <23:50:00 23:56:00 - N2"]
    expect corrections_on("2026-10-06") == ["ayse N2 assign - Moda 2026-10-05T23:56:00"]
    expect says("ASSIGN 2026-10-05 N1 Moda 23:56:00")
      == "ERR departure assigned to N2 on 2026-10-06"
  })
}

test "a departure that nobody heard can be assigned, and stays untimed" {
  with_server(example, () => {
    broadcast(losing(k1_way("06:30"), "06:26:10", "06:30:50"))
    expect says("ASSIGN 2026-10-05 K1 Moda {each("<", "")}06:31:00") == "OK 0"
    expect stops_of("K1")[0] == "Kadıköy 08:00:00 <06:25:00 <06:31:00 - untimed"
    expect corrections_on() == ["ayse K1 assign - Moda 06:31:00"]
  })
}

test "a correction follows a renamed pier and vessel, and is ignored once it doesn't fit" {
  with_server(example, () => {
    broadcast(k1_way("09:01"))
    expect says("ASSIGN 2026-10-05 K1 Moda 09:01:00") == "OK 0"
    renamed = renaming(example.replace("Moda", "Fener"), "Kadıköy", "Rıhtım")
    restart_with(renamed)
    expect row_of("K1") == "K1 08:00:00 completed Fener - +61:00 +61:00 -"
    expect corrections_on() == ["ayse K1 assign - Fener 09:01:00"]
    if each(false, true) { expect says("ASSIGN 2026-10-05 K1 Fener 09:01:00") == "OK 0" }

    listed = corrections_on()
    restart_with(renamed.replace("08:0", "12:0").replace("08:20", "12:20"))
    expect row_of("K1") == "K1 12:00:00 not_seen - - - - -"
    expect corrections_on() == listed
    expect says("RESTORE 2026-10-05 K1") == "OK 0"
  })
}

test "a correction that the matching ignores still holds its departure, until it's restored" {
  config = each(
    example_and_k3.replace(`"K1"`, `"K9"`),
    example_and_k3.replace(`"mon", `, ""),
    example_and_k3.replace("08:00", "05:00").replace("08:04", "05:04").replace("08:20", "05:20"),
  )
  with_swapped_boats(() => {
    restart_with(config)
    replies = ask("SAILINGS 2026-10-05\nCALLS 2026-10-05")
    assignment = "ASSIGN 2026-10-05 K3 Suadiye 08:01:00"
    expect says(assignment) == "ERR departure assigned to K1 on 2026-10-05"
    expect says("RESTORE 2026-10-05 K1") == "OK 0"
    expect ask("SAILINGS 2026-10-05\nCALLS 2026-10-05") == replies
    expect says(assignment) == "OK 0"
  })
}

test "a correction is ignored while its vessel is out of the fleet" {
  with_swapped_boats(() => {
    restart_with(example_and_k3.replace("271000002", "271000003"))
    expect row_of("K1") == "K1 08:00:00 completed Moda - +9:00 +9:00 -"
    expect corrections_on() == ["ayse K1 assign - 271000002 08:01:00"]
    restart_with(example_and_k3)
    expect row_of("K1") == "K1 08:00:00 completed Suadiye Moda +1:00 +1:00 -"
  })
}

// As `ask`, but the server may fail meanwhile. Returns its reply to the one command, if it gave
// one.
fn try_asking(connection: Str, command: Str) -> Text? {
  lines = "LOGIN {token}\n{command}\nQUIT\n"
  reply = write_bytes_until(connection, lines, 10s, sent => sent.is_closed())
  close(connection)
  "{try reply.bytes().utf8_lossy().lines().get(1)}"
}

test "of managers who assign one departure at once, one gets it and the other is told so" {
  with_server(example_and_k3, () => {
    broadcast(k1_way("08:09"))
    var replies = List<Text?>()
    simulate(only: [], () => {
      replies =
        tasks.map(["K1", "K3"], name => try_asking(name, "ASSIGN 2026-10-05 {name} Moda 08:09:00"))
    })

    winner = if replies[0] == "OK 0" { "K1" } else { "K3" }
    expect replies.has("OK 0") and replies.has("ERR departure assigned to {winner} on 2026-10-05")
    expect corrections_on() == ["ayse {winner} assign - Moda 08:09:00"]
  })
}

test "whatever fails, a correction that was answered OK is kept, and one that's listed is followed" {
  with_server(example_and_k3, () => {
    broadcast(k1_way("08:09"))
    expect says("CANCEL 2026-10-05 K2 fog") == "OK 0"
    commands: List<Text> = ["ASSIGN 2026-10-05 K3 Moda 08:09:00", "RESTORE 2026-10-05 K2"]
    var replies = List<Text?>()
    simulate(() => {
      replies = tasks.map_index(2, at => try_asking("m{at}", commands[at]))
    })

    expect says("CANCEL 2026-10-06 K2 fog") == "OK 0"
    power_loss()
    start([])

    listed = corrections_on()
    is_assigned = listed.has("ayse K3 assign - Moda 08:09:00")
    is_restored = listed.has("ayse K2 restore - - -")
    expect listed[0] == "ayse K2 cancel fog - -"
      and listed.size == 1 + [is_assigned, is_restored].count(is_so => is_so)
    expect (is_assigned or replies[0] != "OK 0") and (is_restored or replies[1] != "OK 0")
    expect row_of("K3").contains(" completed ") == is_assigned
    expect row_of("K2").contains(" canceled ") != is_restored
  })
}

table Listed | title: Str {
  k1         | "K1"
  k2         | "K2"
  k3         | "K3"
  h1         | "H1"
}

// The departures of the two boats below, and the sailings that each fits.
table Leaving   | words: Str         | fits: Str {
  suadiye_first | "Suadiye 08:01:00" | "K1 K3"
  moda_first    | "Moda 08:09:00"    | "K1 K3"
  moda_second   | "Moda 08:13:00"    | "K1 K3 H1"
}

type Order = cancel(Listed) | assign(Listed, Leaving) | restore(Listed) | crash
type Orders = List<Order> where it.size <= 12

// Every reply but CORRECTIONS. STATS is left out too, since it starts again after a crash.
fn october_replies() -> List<Text> {
  stops = Listed.all.map(sailing => "STOPS 2026-10-05 {sailing.title}").join("\n")
  ask("FLEET\nCALLS 2026-10-05\nSAILINGS 2026-10-05\nPUNCTUALITY 2026-10-04 2026-10-06\n{stops}")
}

fn calls_without_sailings() -> List<Text> {
  calls_on().map(row => row.words().list()[..4].join(" "))
}

test "corrections agree with a plain list, change no call, and leave no trace once restored" (
  orders: Orders,
) {
  with_server(scheduling(example_and_k3, ["H1 Moda: Haydarpaşa 08:04, Karaköy 08:20"]), () => {
    broadcast(k1_way("08:01"), suadiye)
    broadcast(k1_way("08:09"))
    (replies, calls) = (october_replies(), calls_without_sailings())
    var accepted = List<(Listed, Text)>()
    for order in orders {
      (sailing, command, row, refusal): (Listed, Text, Text, Text?) = match order {
        :cancel(sailing) =>
          (sailing, "CANCEL 2026-10-05 {sailing.title} fog", "cancel fog - -", none)
        :restore(sailing) => {
          is_corrected = latest_for(sailing, accepted) != restored
          (
            sailing,
            "RESTORE 2026-10-05 {sailing.title}",
            restored,
            if is_corrected { none } else { "nothing to restore" },
          )
        }
        :assign(sailing, left) => {
          command = "ASSIGN 2026-10-05 {sailing.title} {left.words}"
          (sailing, command, "assign - {left.words}", refusal_to_assign(sailing, left, accepted))
        }
        :crash => {
          power_loss()
          start([])
          continue
        }
      }

      expect says(command) == if refusal is some(reason) { "ERR {reason}" } else { "OK 0" }
      if refusal is none { accepted.push((sailing, row)) }
    }

    expect corrections_on() == accepted.map(((sailing, row)) => "ayse {sailing.title} {row}")
    expect calls_without_sailings() == calls
    for sailing in Listed.all {
      latest = latest_for(sailing, accepted)
      expect row_of(sailing.title).contains(" canceled ") == latest.starts_with("cancel ")
      if latest.words().list()[..] is ["assign", _, vessel, left] {
        expect calls_on().any(
          row => row.words().list()[..] is [boat, _, _, departed, _, departed_on]
            and (boat, departed, departed_on) == (vessel, left, sailing.title)
        )
      }
    }

    _ = ask(Listed.all.map(sailing => "RESTORE 2026-10-05 {sailing.title}").join("\n"))
    expect october_replies() == replies
  })
}

const restored = "restore - - -"

fn latest_for(sailing: Listed, accepted: [(Listed, Text)]) -> Text {
  accepted.last_where(each => each.0 == sailing)?.1 else restored
}

fn refusal_to_assign(sailing: Listed, left: Leaving, accepted: [(Listed, Text)]) -> Text? {
  if not left.fits.contains(sailing.title) { return "departure doesn't fit" }
  holder = try Listed.all.first_where(
    other => other != sailing and latest_for(other, accepted).ends_with(left.words)
  )
  "departure assigned to {holder.title} on 2026-10-05"
}

const new_moda = 271_000_008

fn renumbered(config: Str) -> Text { numbering(config, moda, new_moda, [moda]) }

test "a former number that's in use, listed twice or no MMSI stops the server from starting" {
  (of_moda, of_suadiye, complaint) = each(
    ("271000002", "", "the former MMSI 271000002 is Suadiye's current one"),
    ("271000008", "", "the former MMSI 271000008 is Moda's current one"),
    ("271000001, 271000001", "", "the former MMSI 271000001 is listed twice"),
    ("271000001", "271000001", "the former MMSI 271000001 is listed twice"),
    (`"Moda"`, "", "former_mmsis"),
    ("0", "", "former_mmsis"),
    ("1000000000", "", "former_mmsis"),
  )
  config = example
    .replace("271000002}", "271000002, \"former_mmsis\": [{of_suadiye}]}")
    .replace("271000001}", "271000008, \"former_mmsis\": [{of_moda}]}")
  with_server(renumbered(example), () => {
    since = checkpoint()
    restart_with(config)
    expect since.exit_codes() == [0, 2] and since.was_logged(complaint)
  })
}

// She's heard heading south for two minutes after `k1_way`, so her last call has its departure.
fn morning(leaves: Str, days_later: Int = 0) -> List<Fix> {
  south = List.filled_by(13, step => Fix {
    at: moment(leaves) + 22m + 10s * step,
    position: position_of("Karaköy", metres_north: -50 * (step + 1)),
    speed: 100,
  })

  delayed(k1_way(leaves) + south, 24h * days_later)
}

// What managers read about a day, apart from its corrections.
fn history(day: Str = "2026-10-05") -> List<Text> {
  ask("CALLS {day}\nSAILINGS {day}\nSTOPS {day} K1\nSTOPS {day} K2\nPUNCTUALITY {day} {day}")
}

fn total_until(day: Str) -> Text { ask("PUNCTUALITY 2026-10-05 {day}").last() else "" }

test "a boat keeps her past through two new numbers, and her old one is another ship's" {
  with_server(example, () => {
    broadcast(morning("08:00"))
    past = history()
    restart_with(renumbered(example))
    expect history() == past
    expect row_of("K1") == "K1 08:00:00 completed Moda - +0:00 +0:00 -"
    expect calls_on()[2] == "Moda Karaköy 08:20:00 08:22:00 K1 -"
    fleet = ask("FLEET")
    expect fleet[2].starts_with("Moda 271000008 2026-10-05T08:24:00 ")

    broadcast(voyage("Haydarpaşa 12:00-12:01"), moda)
    expect stats() == ["not_in_fleet 6"]
    expect history() == past and ask("FLEET") == fleet

    broadcast(morning("08:02", days_later: 1), new_moda)
    expect row_of("K1", "2026-10-06") == "K1 08:00:00 completed Moda - +2:00 +2:00 -"
    expect rows("FLEET")[0].starts_with("Moda 271000008 2026-10-06T08:26:00 ")

    former: List<Int> = each([moda, new_moda], [new_moda, moda])
    restart_with(numbering(example, moda, 271_000_009, former))
    expect rows("FLEET")[0].starts_with("Moda 271000009 2026-10-06T08:26:00 ")
    broadcast(morning("08:00", days_later: 2), 271_000_009)
    expect total_until("2026-10-07") == "total 3 0 3 0 0 0 9 0 0 100.0 0 100.0"
    expect history() == past
  })
}

test "a former number is hers while it's listed, even from some days after the change" {
  unlisted = numbering(example, moda, new_moda, [])
  with_server(example, () => {
    broadcast(morning("08:00"))
    restart_with(unlisted)
    broadcast(morning("08:02", days_later: 1), new_moda)
    expect row_of("K1") == "K1 08:00:00 completed 271000001 Moda +0:00 +0:00 -"
    apart = history() + history("2026-10-06")

    restart_with(renumbered(example))
    expect total_until("2026-10-06") == "total 2 0 2 0 0 0 6 0 0 100.0 0 100.0"
    restart_with(unlisted)
    expect history() + history("2026-10-06") == apart
  })
}

test "a new number doesn't change which of two boats wins a tie" {
  // Both are substitutes on K1, and keep the same times.
  config = example
    .replace(`"vessel": "Moda"`, `"vessel": "Fener"`)
    .replace(`"vessels": [`, `"vessels": [{"name": "Fener", "mmsi": 271000003},`)
  (first, current) = each((moda, new_moda), (suadiye, 271_000_000))
  with_server(config, () => {
    broadcast(morning("08:00"), moda)
    broadcast(morning("08:00"), suadiye)
    past = history()
    restart_with(numbering(config, first, current, [first]))
    expect history() == past
    broadcast(morning("08:00", days_later: 1), current)
    expect history() == past
  })
}

// Moda's number changes between these reports, and the old one is only listed after them.
fn listing_late(earlier: [Fix], later: [Fix]) {
  broadcast(earlier)
  restart_with(numbering(example, moda, new_moda, []))
  broadcast(later, new_moda)
  restart_with(renumbered(example))
}

test "a boat that was renumbered at a pier has made one call there, once the old number is listed" {
  cut = moment(each("07:58:00", "08:03:30", "08:21:00"))
  var always = List<Text>()
  fixes = morning("08:00") + morning("08:00", days_later: 3)
  with_server(example, () => {
    broadcast(fixes)
    always = history() + history("2026-10-06") + history("2026-10-08")
  })

  with_server(example, () => {
    listing_late(fixes.filter(fix => fix.at < cut), fixes.filter(fix => fix.at >= cut))
    expect history() + history("2026-10-06") + history("2026-10-08") == always
  })
}

test "a call that was left open under her old number ends by her next, and is listed no longer" {
  with_server(example, () => {
    listing_late(k1_way("08:00"), morning("08:00", days_later: 1) + morning("08:00", days_later: 2))
    expect calls_on()[2] == "Moda Karaköy 08:20:00 <2026-10-06T07:55:00 K1 -"
    expect calls_on("2026-10-07").all(row => not row.contains("2026-10-05"))
    expect ask("CALLS 2026-10-09").size == 2
    expect total_until("2026-10-07").starts_with("total 3 0 3 0 0 0 ")
  })
}

test "a departure under a former number stays assigned, and can be assigned under her name" {
  with_server(example_and_k3, () => {
    broadcast(morning("09:01"))
    expect says("ASSIGN 2026-10-05 K1 Moda 09:01:00") == "OK 0"
    restart_with(renumbered(example_and_k3))
    expect row_of("K1") == "K1 08:00:00 completed Moda - +61:00 +61:00 -"
    expect corrections_on() == ["ayse K1 assign - Moda 09:01:00"]

    to_k3 = "ASSIGN 2026-10-05 K3 Moda 09:01:00"
    expect says(to_k3) == "ERR departure assigned to K1 on 2026-10-05"
    expect ask("RESTORE 2026-10-05 K1\n{to_k3}") == ["OK 0", "OK 0"]
    assigned = "K3 08:08:00 completed Moda Suadiye +53:00 +53:00 -"
    expect row_of("K3") == assigned

    // That correction goes with the number that logged the departure.
    restart_with(example_and_k3)
    expect row_of("K3") == assigned
  })
}

test "the departure that's shown for a call left open under a former number can be assigned" {
  // She's next heard at Haydarpaşa, or still at Kadıköy.
  (heard_again, left, row) = each(
    ("09:04:00", "<09:04:00", "completed Moda Suadiye - +53:00 -"),
    ("09:00:00", "09:01:00", "completed Moda Suadiye +53:00 +53:00 -"),
  )
  fixes = morning("09:01")
  with_server(example, () => {
    listing_late(
      fixes.filter(fix => fix.at < moment("08:58")),
      fixes.filter(fix => fix.at >= moment(heard_again)),
    )
    restart_with(renumbered(example_and_k3))
    expect says("ASSIGN 2026-10-05 K3 Moda {left}") == "OK 0"
    expect row_of("K3") == "K3 08:08:00 {row}"
    restart_with(numbering(example_and_k3, moda, 271_000_009, [moda, new_moda]))
    expect row_of("K3") == "K3 08:08:00 {row}"
    expect says("ASSIGN 2026-10-05 K1 Moda {left}") == "ERR departure assigned to K3 on 2026-10-05"
  })
}

test "a trip that was logged and assigned under two of her numbers is credited once" {
  spare =
    example_and_k3.replace(`"vessels": [`, `"vessels": [{"name": "Spare", "mmsi": 271000008},`)
  with_server(spare, () => {
    broadcast(morning("08:05"), moda)
    broadcast(morning("08:05"), new_moda)
    expect ask("ASSIGN 2026-10-05 K3 Moda 08:05:00\nASSIGN 2026-10-05 K1 Spare 08:05:00")
      == ["OK 0", "OK 0"]
    restart_with(renumbered(example_and_k3))
    for _ in ["assigned", "restored"] {
      expect row_of("K1").starts_with("K1 08:00:00 completed Moda - +5:00 ")
      expect row_of("K3") == "K3 08:08:00 not_seen - - - - -"
      _ = ask("RESTORE 2026-10-05 K1\nRESTORE 2026-10-05 K3")
    }
  })
}

test "a boat that's renumbered at a pier makes no second arrival, though her first reports stray" {
  fixes = moored_with_strays(30)
  with_server(example, () => {
    broadcast(fixes[..4])
    restart_with(renumbered(example))
    broadcast(fixes[4..], new_moda)
    expect calls_on() == ["Moda Kadıköy <07:30:00 - - -"]

    power_loss()
    start([])
    broadcast(morning("08:00"), new_moda)
    expect calls_on()[0] == "Moda Kadıköy <07:30:00 08:00:00 - K1"
    expect row_of("K1") == "K1 08:00:00 completed Moda - +0:00 +0:00 -"

    // Her calls have been logged under the new number since she left.
    restart_with(numbering(example, moda, new_moda, []))
    expect calls_on().map(row => "{row.cut(' ').0}") == ["271000001", "Moda", "Moda"]
  })
}

test "a pier that a boat passed is skipped, though she was renumbered on the way" {
  with_server(example, () => {
    broadcast(to_haydarpasa())
    restart_with(renumbered(example))
    broadcast(on_to_karakoy("08:03"), new_moda)
    expect marks_of("K1") == "on_time skipped on_time"
  })
}

test "a report under a boat's new number is late if she has been heard since under the old" {
  with_server(example, () => {
    broadcast(morning("08:00"))
    past = history()
    restart_with(renumbered(example))
    broadcast(voyage("Kadıköy 08:10-08:11"), new_moda)
    expect stats() == ["late 6"] and history() == past
  })
}

test "a boat can go back to a number that was left with an open call" {
  // The lent set is first heard at that pier, or at the next.
  heard_again = moment(each("07:58:00", "08:03:00"))
  with_server(example, () => {
    listing_late(
      voyage("Kadıköy 07:50-07:55"),
      morning("08:00").filter(fix => fix.at >= heard_again),
    )
    past = history()
    restart_with(numbering(example, moda, moda, [new_moda]))
    broadcast(morning("08:00", days_later: 1), moda)
    expect history() == past

    // The lent set goes to another boat.
    restart_with(numbering(example, suadiye, new_moda, [suadiye]))
    expect row_of("K1", "2026-10-06") == "K1 08:00:00 completed Moda - +0:00 +0:00 -"
    expect ask("CALLS 2026-10-06").size == 5
  })
}

test "whatever fails as her track passes to her new number, sending again doubles nothing" {
  with_server(noon_and_night, () => {
    broadcast(crossing()[..6])
    restart_with(renumbered(noon_and_night))
    later = tagged_lines(crossing()[6..], new_moda)
    simulate(() => forward("receiver", later.join("\n")))

    forward_all("receiver-again", later)
    wait(10s)
    expect ask("CALLS 2027-03-01") == crossing_calls
  })
}

// After some more of her reports, Moda takes one of three numbers, and lists the other two.
data Change { reports: Reports, number: Which }
type Reports = Int where 0 <= it <= 30
type Which = Int where 0 <= it <= 2

// Every reply about the day, with FLEET's numbers left out.
fn replies_without_numbers() -> List<Text> {
  history() + rows("FLEET").map(row => row.words().list()[2..].join(" "))
}

test "after any changes of number, at any time, the replies are as if she had always had one" (
  moves: [Move; 8],
  changes: [Change; 3],
) {
  numbers: List<Int> = [moda, new_moda, 271_000_000]
  var rest = drawn_voyage(moves), spells = List<List<Fix>>()

  // She sways a little, since the same bits again would be a duplicate only under the same number.
  for at, edit fix in rest { fix.position.longitude += at % 19 }
  for change in changes {
    later = rest.split_off(min(change.reports, rest.size))
    spells.push(replace(edit rest, later))
  }

  spells.push(rest)
  var always = List<List<Text>>()
  with_server(via_harem, () => {
    for spell in spells {
      broadcast(spell)
      always.push(replies_without_numbers())
    }
  })

  with_server(via_harem, () => {
    broadcast(spells[0])
    for at, change in changes {
      current = numbers[change.number]
      former = numbers.filter(number => number != current)
      restart_with(numbering(via_harem, moda, current, former))

      // Other ships have her former numbers.
      for number in former { broadcast(voyage("Karaköy 11:00-11:00:30"), number) }

      expect replies_without_numbers() == always[at]
      broadcast(spells[at + 1], current)
      expect replies_without_numbers() == always[at + 1]
    }
  })
}

// She's at Kadıköy until 07:30 under her old number. Under the new one she sends these reports, and
// then keeps K1's times. Returns her calls at Kadıköy, once the old number is listed.
fn at_kadikoy_after(first_reports: [Fix]) -> List<Text> {
  var listed = List<Text>()
  with_server(example, () => {
    listing_late(voyage("Kadıköy 07:00-07:30"), first_reports + k1_way("08:00"))
    listed = calls_on().filter(row => row.contains("Kadıköy"))
  })

  listed
}

test "jitter gives a boat that was renumbered at her berth no second arrival" {
  expect at_kadikoy_after(one_report("07:54:50", "Kadıköy", speed: 13))
    == ["Moda Kadıköy <07:00:00 08:00:00 - K1"]
}

fn coming_in(until: Str) -> List<Fix> {
  voyage("midway 07:45, Kadıköy 07:55").filter(fix => fix.at < moment(until))
}

test "a renumbered boat that was heard under way before she was back at her berth has made two calls" {
  expect at_kadikoy_after(coming_in(until: "07:55:00"))
    == ["Moda Kadıköy <07:00:00 <07:55:00 - -", "Moda Kadıköy 07:55:00 08:00:00 - K1"]
}

test "a renumbered boat that was heard under way has made two calls, though her arrival was unheard" {
  expect at_kadikoy_after(coming_in(until: "07:50:00"))
    == ["Moda Kadıköy <07:00:00 <07:55:00 - -", "Moda Kadıköy <07:55:00 08:00:00 - K1"]
}
