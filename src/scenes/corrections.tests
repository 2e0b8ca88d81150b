// CANCEL and RESTORE, and how every correction is listed and kept.
import tasks
import server/scenarios { kill, power_loss, send_sigterm, set_disk_fault, start, wait }
import /src/main { with_server }
import ./helpers/clients {
  ask, broadcast, calls_on, corrections_on, figures_on, row_of, rows, says, stops_of, token,
  try_asking,
}
import ./helpers/configs { example, example_and_k3, noon_and_night, scheduling, suadiye }
import ./helpers/voyages { k1_way, today, voyage }

with scenarios

test "a canceled sailing counts against what was delivered, until it's restored" {
  with_server(example, () => {
    broadcast(k1_way("08:00"))
    expect figures_on() == "2026-10-05 1 0 1 0 0 0 3 0 0 100.0 0 100.0"
    expect says("CANCEL 2026-10-05 K2 fog") == "OK 0"
    kill()
    start([])
    expect figures_on() == "2026-10-05 1 0 0 0 0 0 3 0 0 100.0 1 60.0"
    expect row_of("K2") == "K2 08:30:00 canceled - - - - -"
    expect stops_of("K2") == ["Karaköy 08:30:00 - - - canceled", "Kadıköy 08:50:00 - - - canceled"]
    expect row_of("K2", "2026-10-06") == "K2 08:30:00 not_seen - - - - -"
    expect says("RESTORE 2026-10-05 K2") == "OK 0"
    expect figures_on() == "2026-10-05 1 0 1 0 0 0 3 0 0 100.0 0 100.0"
    expect corrections_on() == ["ayse K2 cancel fog - -", "ayse K2 restore - - -"]
  })
}

test "another sailing may take a canceled one's trips" {
  with_server(example_and_k3, () => {
    broadcast(k1_way("08:09"))
    expect row_of("K1") == "K1 08:00:00 completed Moda - +9:00 +9:00 -"
    expect says("CANCEL 2026-10-05 K1 engine") == "OK 0"
    expect row_of("K1") == "K1 08:00:00 canceled - - - - -"
    expect row_of("K3") == "K3 08:08:00 completed Moda Suadiye +1:00 +1:00 -"
    expect calls_on()[1] == "Moda Haydarpaşa 08:12:00 08:13:00 K3 K3"
  })
}

test "the next day's sailing may take a canceled sailing's trips" {
  with_server(noon_and_night, () => {
    broadcast(voyage("Kadıköy 23:58-24:01, Karaköy 24:10-24:11", "2027-02-28"))
    expect says("CANCEL 2027-02-28 N1 fog") == "OK 0"
    expect row_of("N2", today) == "N2 00:05:00 completed Moda Suadiye -4:00 -5:00 -"
  })
}

test "a future sailing that's canceled isn't open, and is in the total" {
  with_server(example, () => {
    expect says("CANCEL 2030-01-01 K1 works") == "OK 0"
    expect rows("PUNCTUALITY 2030-01-01 2030-01-02") == [
      "2030-01-01 0 0 0 1 0 0 0 0 0 - 1 0.0",
      "2030-01-02 0 0 0 2 0 0 0 0 0 - 0 -",
      "total 0 0 0 3 0 0 0 0 0 - 1 0.0",
    ]
  })
}

test "one RESTORE withdraws a sailing's correction, however many that replaced" {
  with_server(example, () => {
    expect ask("CANCEL 2026-10-05 K1 fog\nCANCEL 2026-10-05 K1 wind") == ["OK 0", "OK 0"]
    expect says("RESTORE {each("2026-10-05 K2", "2026-10-06 K1")}") == "ERR nothing to restore"
    expect ask("RESTORE 2026-10-05 K1\nRESTORE 2026-10-05 K1") == ["OK 0", "ERR nothing to restore"]
  })
}

test "corrections are listed under their sailings' date, oldest first, and survive a power loss" {
  with_server(example, () => {
    expect says("CANCEL 2026-10-05 K2 fog") == "OK 0"
    wait(1m)
    expect ask("CANCEL 2026-10-05 K1 fog\nCANCEL 2030-01-01 K2 works\nRESTORE 2026-10-05 K2")
      == ["OK 0", "OK 0", "OK 0"]
    power_loss()
    start([])
    expect ask("CORRECTIONS 2026-10-05") == [
      "OK 4",
      "made manager sailing action reason vessel departed",
      "2027-03-01T12:00:00 ayse K2 cancel fog - -",
      "2027-03-01T12:01:00 ayse K1 cancel fog - -",
      "2027-03-01T12:01:00 ayse K2 restore - - -",
    ]
    expect corrections_on("2030-01-01") == ["ayse K2 cancel works - -"]
    expect corrections_on("2026-10-06").is_empty()
  })
}

test "a refused CANCEL or RESTORE isn't listed, and leaves the connection open" {
  (command, refusal) = each(
    ("CANCEL 2026-10-04 K1 fog", "no such sailing on that day"),
    ("CANCEL 2026-10-04 K,2 fog", "no such sailing on that day"),
    ("CANCEL 2026-10-04 K2", "wrong arguments"),
    ("CANCEL 2026-10-04 K2 thick fog", "wrong arguments"),
    ("CANCEL 2026-10-04 K1 fog,wind", "wrong arguments"),
    ("CANCEL 2026-10-04 K2 -", "wrong arguments"),
    ("CANCEL 2026-10-04 K2 {"f".repeat(65)}", "wrong arguments"),
    ("CANCEL 2026-10-32 K2 fog", "a date is written as 2027-03-01"),
    ("RESTORE 2026-10-04 K1", "nothing to restore"),
    ("RESTORE 2026-10-04 {"K".repeat(1_000)}", "nothing to restore"),
    ("RESTORE 2026-10-04", "wrong arguments"),
    ("CORRECTIONS", "wrong arguments"),
  )
  with_server(example, () => {
    expect says(command) == "ERR {refusal}"
    expect corrections_on("2026-10-04").is_empty()
  })
}

test "a correction that can't be saved is refused, and can be made later" {
  with_server(example, () => {
    set_disk_fault(:full)
    expect says("CANCEL 2026-10-05 K1 fog") == "ERR try later"
    expect says("CANCEL 2026-10-04 K1 fog") == "ERR no such sailing on that day"
    expect corrections_on().is_empty()
    set_disk_fault(:ok)
    wait(1m)
    expect says("CANCEL 2026-10-05 K1 wind") == "OK 0"
    expect corrections_on() == ["ayse K1 cancel wind - -"]
  })
}

test "a correction keeps its maker's name, as one word, when the token has passed to another" {
  with_server(example, () => {
    expect says("CANCEL 2026-10-05 K1 fog") == "OK 0"
    send_sigterm()
    start(["TOKENS=Can Öz:{token}"])
    expect says("RESTORE 2026-10-05 K1") == "OK 0"
    expect corrections_on() == ["ayse K1 cancel fog - -", "Can_Öz K1 restore - - -"]
  })
}

test "sailings on the first and last dates can be corrected" {
  day = each("0000-01-01", "9999-12-31")
  with_server(noon_and_night, () => {
    expect says("CANCEL {day} N1 fog") == "OK 0"
    expect says("ASSIGN {day} N1 Moda {each("00:00:00", "23:59:59")}") == "ERR no such departure"
    expect corrections_on(day) == ["ayse N1 cancel fog - -"]
  })
}

test "whatever fails, a correction that was answered OK is kept, and one that's listed is followed" {
  with_server(example_and_k3, () => {
    broadcast(k1_way("08:09"))
    expect says("CANCEL 2026-10-05 K2 fog") == "OK 0"
    commands: List<Text> = ["ASSIGN 2026-10-05 K3 Moda 08:09:00", "RESTORE 2026-10-05 K2"]
    var replies = List<Text?>()
    simulate(() => {
      replies = tasks.map_index(2, at => try_asking("m{at}", commands[at]))
    })

    expect says("CANCEL 2026-10-06 K2 fog") == "OK 0"
    power_loss()
    start([])

    listed = corrections_on()
    is_assigned = listed.has("ayse K3 assign - Moda 08:09:00")
    is_restored = listed.has("ayse K2 restore - - -")
    expect listed[0] == "ayse K2 cancel fog - -"
      and listed.size == 1 + [is_assigned, is_restored].count(is_so => is_so)
    expect (is_assigned or replies[0] != "OK 0") and (is_restored or replies[1] != "OK 0")
    expect row_of("K3").contains(" completed ") == is_assigned
    expect row_of("K2").contains(" canceled ") != is_restored
  })
}

table Listed | title: Str {
  k1         | "K1"
  k2         | "K2"
  k3         | "K3"
  h1         | "H1"
}

// The departures of the two boats below, and the sailings that each fits.
table Leaving   | words: Str         | fits: Str {
  suadiye_first | "Suadiye 08:01:00" | "K1 K3"
  moda_first    | "Moda 08:09:00"    | "K1 K3"
  moda_second   | "Moda 08:13:00"    | "K1 K3 H1"
}

type Order = cancel(Listed) | assign(Listed, Leaving) | restore(Listed) | crash
type Orders = List<Order> where it.size <= 12

const restored = "restore - - -"

fn latest_for(sailing: Listed, accepted: [(Listed, Text)]) -> Text {
  accepted.last_where(each => each.0 == sailing)?.1 else restored
}

fn refusal_to_assign(sailing: Listed, left: Leaving, accepted: [(Listed, Text)]) -> Text? {
  if not left.fits.contains(sailing.title) { return "departure doesn't fit" }
  holder = try Listed.all.first_where(
    other => other != sailing and latest_for(other, accepted).ends_with(left.words)
  )
  "departure assigned to {holder.title} on 2026-10-05"
}

// Every reply but CORRECTIONS. STATS is left out too, since it starts again after a crash.
fn october_replies() -> List<Text> {
  stops = Listed.all.map(sailing => "STOPS 2026-10-05 {sailing.title}").join("\n")
  ask("FLEET\nCALLS 2026-10-05\nSAILINGS 2026-10-05\nPUNCTUALITY 2026-10-04 2026-10-06\n{stops}")
}

fn calls_without_sailings() -> List<Text> {
  calls_on().map(row => row.words().list()[..4].join(" "))
}

test "corrections agree with a plain list, change no call, and leave no trace once restored" (
  orders: Orders,
) {
  with_server(scheduling(example_and_k3, ["H1 Moda: Haydarpaşa 08:04, Karaköy 08:20"]), () => {
    broadcast(k1_way("08:01"), suadiye)
    broadcast(k1_way("08:09"))
    (replies, calls) = (october_replies(), calls_without_sailings())
    var accepted = List<(Listed, Text)>()
    for order in orders {
      (sailing, command, row, refusal): (Listed, Text, Text, Text?) = match order {
        :cancel(sailing) =>
          (sailing, "CANCEL 2026-10-05 {sailing.title} fog", "cancel fog - -", none)
        :restore(sailing) => {
          is_corrected = latest_for(sailing, accepted) != restored
          (
            sailing,
            "RESTORE 2026-10-05 {sailing.title}",
            restored,
            if is_corrected { none } else { "nothing to restore" },
          )
        }
        :assign(sailing, left) => {
          command = "ASSIGN 2026-10-05 {sailing.title} {left.words}"
          (sailing, command, "assign - {left.words}", refusal_to_assign(sailing, left, accepted))
        }
        :crash => {
          power_loss()
          start([])
          continue
        }
      }

      expect says(command) == if refusal is some(reason) { "ERR {reason}" } else { "OK 0" }
      if refusal is none { accepted.push((sailing, row)) }
    }

    expect corrections_on() == accepted.map(((sailing, row)) => "ayse {sailing.title} {row}")
    expect calls_without_sailings() == calls
    for sailing in Listed.all {
      latest = latest_for(sailing, accepted)
      expect row_of(sailing.title).contains(" canceled ") == latest.starts_with("cancel ")
      if latest.words().list()[..] is ["assign", _, vessel, left] {
        expect calls_on().any(
          row => row.words().list()[..] is [boat, _, _, departed, _, departed_on]
            and (boat, departed, departed_on) == (vessel, left, sailing.title)
        )
      }
    }

    _ = ask(Listed.all.map(sailing => "RESTORE 2026-10-05 {sailing.title}").join("\n"))
    expect october_replies() == replies
  })
}
