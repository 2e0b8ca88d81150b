// Giving a boat a new number, whether her old one is listed at once or later.
import server/scenarios { checkpoint, power_loss, start, wait }
import /src/geo { Fix }
import /src/main { restart_with, with_server }
import ./helpers/clients {
  ask, broadcast, calls_on, corrections_on, forward, forward_all, marks_of, row_of, rows, says,
  stats, tagged_lines,
}
import ./helpers/configs {
  example, example_and_k3, moda, noon_and_night, numbering, renaming, suadiye, via_harem,
}
import ./helpers/voyages {
  Move, crossing, crossing_calls, delayed, drawn_voyage, k1_way, moment, moored_with_strays,
  on_to_karakoy, one_report, position_of, to_haydarpasa, voyage,
}

with scenarios

const new_moda = 271_000_008

fn renumbered(config: Str) -> Text { numbering(config, moda, new_moda, [moda]) }

// She's heard heading south for two minutes after `k1_way`, so her last call has its departure.
fn morning(leaves: Str, days_later: Int = 0) -> List<Fix> {
  south = List.filled_by(13, step => Fix {
    at: moment(leaves) + 22m + 10s * step,
    position: position_of("Karaköy", metres_north: -50 * (step + 1)),
    speed: 100,
  })

  delayed(k1_way(leaves) + south, 24h * days_later)
}

// What managers read about a day, apart from its corrections.
fn history(day: Str = "2026-10-05") -> List<Text> {
  ask("CALLS {day}\nSAILINGS {day}\nSTOPS {day} K1\nSTOPS {day} K2\nPUNCTUALITY {day} {day}")
}

fn total_until(day: Str) -> Text { ask("PUNCTUALITY 2026-10-05 {day}").last() else "" }

test "a boat keeps her past through two new numbers, and her old one is another ship's" {
  with_server(example, () => {
    broadcast(morning("08:00"))
    past = history()
    restart_with(renumbered(example))
    expect history() == past
    expect row_of("K1") == "K1 08:00:00 completed Moda - +0:00 +0:00 -"
    expect calls_on()[2] == "Moda Karaköy 08:20:00 08:22:00 K1 -"
    fleet = ask("FLEET")
    expect fleet[2].starts_with("Moda 271000008 2026-10-05T08:24:00 ")

    broadcast(voyage("Haydarpaşa 12:00-12:01"), moda)
    expect stats() == ["not_in_fleet 6"]
    expect history() == past and ask("FLEET") == fleet

    broadcast(morning("08:02", days_later: 1), new_moda)
    expect row_of("K1", "2026-10-06") == "K1 08:00:00 completed Moda - +2:00 +2:00 -"
    expect rows("FLEET")[0].starts_with("Moda 271000008 2026-10-06T08:26:00 ")

    former: List<Int> = each([moda, new_moda], [new_moda, moda])
    restart_with(numbering(example, moda, 271_000_009, former))
    expect rows("FLEET")[0].starts_with("Moda 271000009 2026-10-06T08:26:00 ")
    broadcast(morning("08:00", days_later: 2), 271_000_009)
    expect total_until("2026-10-07") == "total 3 0 3 0 0 0 9 0 0 100.0 0 100.0"
    expect history() == past
  })
}

test "a former number that's in use, listed twice or no MMSI stops the server from starting" {
  (of_moda, of_suadiye, complaint) = each(
    ("271000002", "", "the former MMSI 271000002 is Suadiye's current one"),
    ("271000008", "", "the former MMSI 271000008 is Moda's current one"),
    ("271000001, 271000001", "", "the former MMSI 271000001 is listed twice"),
    ("271000001", "271000001", "the former MMSI 271000001 is listed twice"),
    (`"Moda"`, "", "former_mmsis"),
    ("0", "", "former_mmsis"),
    ("1000000000", "", "former_mmsis"),
  )
  config = example
    .replace("271000002}", "271000002, \"former_mmsis\": [{of_suadiye}]}")
    .replace("271000001}", "271000008, \"former_mmsis\": [{of_moda}]}")
  with_server(renumbered(example), () => {
    since = checkpoint()
    restart_with(config)
    expect since.exit_codes() == [0, 2] and since.was_logged(complaint)
  })
}

test "a new number doesn't change which of two boats wins a tie" {
  // Both are substitutes on K1, and keep the same times.
  config = example
    .replace(`"vessel": "Moda"`, `"vessel": "Fener"`)
    .replace(`"vessels": [`, `"vessels": [{"name": "Fener", "mmsi": 271000003},`)
  (first, current) = each((moda, new_moda), (suadiye, 271_000_000))
  with_server(config, () => {
    broadcast(morning("08:00"), moda)
    broadcast(morning("08:00"), suadiye)
    past = history()
    restart_with(numbering(config, first, current, [first]))
    expect history() == past
    broadcast(morning("08:00", days_later: 1), current)
    expect history() == past
  })
}

test "a boat that's renumbered at a pier makes no second arrival, though her first reports stray" {
  fixes = moored_with_strays(30)
  with_server(example, () => {
    broadcast(fixes[..4])
    restart_with(renumbered(example))
    broadcast(fixes[4..], new_moda)
    expect calls_on() == ["Moda Kadıköy <07:30:00 - - -"]

    power_loss()
    start([])
    broadcast(morning("08:00"), new_moda)
    expect calls_on()[0] == "Moda Kadıköy <07:30:00 08:00:00 - K1"
    expect row_of("K1") == "K1 08:00:00 completed Moda - +0:00 +0:00 -"

    // Her calls have been logged under the new number since she left.
    restart_with(numbering(example, moda, new_moda, []))
    expect calls_on().map(row => "{row.cut(' ').0}") == ["271000001", "Moda", "Moda"]
  })
}

test "a pier that a boat passed is skipped, though she was renumbered on the way" {
  with_server(example, () => {
    broadcast(to_haydarpasa())
    restart_with(renumbered(example))
    broadcast(on_to_karakoy("08:03"), new_moda)
    expect marks_of("K1") == "on_time skipped on_time"
  })
}

test "a report under a boat's new number is late if she has been heard since under the old" {
  with_server(example, () => {
    broadcast(morning("08:00"))
    past = history()
    restart_with(renumbered(example))
    broadcast(voyage("Kadıköy 08:10-08:11"), new_moda)
    expect stats() == ["late 6"] and history() == past
  })
}

test "whatever fails as her track passes to her new number, sending again doubles nothing" {
  with_server(noon_and_night, () => {
    broadcast(crossing()[..6])
    restart_with(renumbered(noon_and_night))
    later = tagged_lines(crossing()[6..], new_moda)
    simulate(() => forward("receiver", later.join("\n")))

    forward_all("receiver-again", later)
    wait(10s)
    expect ask("CALLS 2027-03-01") == crossing_calls
  })
}

// After some more of her reports, Moda takes one of three numbers, and lists the other two.
data Change { reports: Reports, number: Which }
type Reports = Int where 0 <= it <= 30
type Which = Int where 0 <= it <= 2

// Every reply about the day, with FLEET's numbers left out.
fn replies_without_numbers() -> List<Text> {
  history() + rows("FLEET").map(row => row.words().list()[2..].join(" "))
}

test "after any changes of number, at any time, the replies are as if she had always had one" (
  moves: [Move; 8],
  changes: [Change; 3],
) {
  numbers: List<Int> = [moda, new_moda, 271_000_000]
  var rest = drawn_voyage(moves), spells = List<List<Fix>>()

  // She sways a little, since the same bits again would be a duplicate only under the same number.
  for at, edit fix in rest { fix.position.longitude += at % 19 }
  for change in changes {
    later = rest.split_off(min(change.reports, rest.size))
    spells.push(replace(edit rest, later))
  }

  spells.push(rest)
  var always = List<List<Text>>()
  with_server(via_harem, () => {
    for spell in spells {
      broadcast(spell)
      always.push(replies_without_numbers())
    }
  })

  with_server(via_harem, () => {
    broadcast(spells[0])
    for at, change in changes {
      current = numbers[change.number]
      former = numbers.filter(number => number != current)
      restart_with(numbering(via_harem, moda, current, former))

      // Other ships have her former numbers.
      for number in former { broadcast(voyage("Karaköy 11:00-11:00:30"), number) }

      expect replies_without_numbers() == always[at]
      broadcast(spells[at + 1], current)
      expect replies_without_numbers() == always[at + 1]
    }
  })
}

// Moda's number changes between these reports, and the old one is only listed after them.
fn listing_late(earlier: [Fix], later: [Fix]) {
  broadcast(earlier)
  restart_with(numbering(example, moda, new_moda, []))
  broadcast(later, new_moda)
  restart_with(renumbered(example))
}

test "a former number is hers while it's listed, even from some days after the change" {
  unlisted = numbering(example, moda, new_moda, [])
  with_server(example, () => {
    broadcast(morning("08:00"))
    restart_with(unlisted)
    broadcast(morning("08:02", days_later: 1), new_moda)
    expect row_of("K1") == "K1 08:00:00 completed 271000001 Moda +0:00 +0:00 -"
    apart = history() + history("2026-10-06")

    restart_with(renumbered(example))
    expect total_until("2026-10-06") == "total 2 0 2 0 0 0 6 0 0 100.0 0 100.0"
    restart_with(unlisted)
    expect history() + history("2026-10-06") == apart
  })
}

test "a boat that was renumbered at a pier has made one call there, once the old number is listed" {
  cut = moment(each("07:58:00", "08:03:30", "08:21:00"))
  var always = List<Text>()
  fixes = morning("08:00") + morning("08:00", days_later: 3)
  with_server(example, () => {
    broadcast(fixes)
    always = history() + history("2026-10-06") + history("2026-10-08")
  })

  with_server(example, () => {
    listing_late(fixes.filter(fix => fix.at < cut), fixes.filter(fix => fix.at >= cut))
    expect history() + history("2026-10-06") + history("2026-10-08") == always
  })
}

test "a call that was left open under her old number ends by her next, and is listed no longer" {
  with_server(example, () => {
    listing_late(k1_way("08:00"), morning("08:00", days_later: 1) + morning("08:00", days_later: 2))
    expect calls_on()[2] == "Moda Karaköy 08:20:00 <2026-10-06T07:55:00 K1 -"
    expect calls_on("2026-10-07").all(row => not row.contains("2026-10-05"))
    expect ask("CALLS 2026-10-09").size == 2
    expect total_until("2026-10-07").starts_with("total 3 0 3 0 0 0 ")
  })
}

test "a boat can go back to a number that was left with an open call" {
  // The lent set is first heard at that pier, or at the next.
  heard_again = moment(each("07:58:00", "08:03:00"))
  with_server(example, () => {
    listing_late(
      voyage("Kadıköy 07:50-07:55"),
      morning("08:00").filter(fix => fix.at >= heard_again),
    )
    past = history()
    restart_with(numbering(example, moda, moda, [new_moda]))
    broadcast(morning("08:00", days_later: 1), moda)
    expect history() == past

    // The lent set goes to another boat.
    restart_with(numbering(example, suadiye, new_moda, [suadiye]))
    expect row_of("K1", "2026-10-06") == "K1 08:00:00 completed Moda - +0:00 +0:00 -"
    expect ask("CALLS 2026-10-06").size == 5
  })
}

// She's at Kadıköy until 07:30 under her old number. Under the new one she sends these reports, and
// then keeps K1's times. Returns her calls at Kadıköy, once the old number is listed.
fn at_kadikoy_after(first_reports: [Fix]) -> List<Text> {
  var listed = List<Text>()
  with_server(example, () => {
    listing_late(voyage("Kadıköy 07:00-07:30"), first_reports + k1_way("08:00"))
    listed = calls_on().filter(row => row.contains("Kadıköy"))
  })

  listed
}

test "jitter gives a boat that was renumbered at her berth no second arrival" {
  expect at_kadikoy_after(one_report("07:54:50", "Kadıköy", speed: 13))
    == ["Moda Kadıköy <07:00:00 08:00:00 - K1"]
}

test "jitter gives a renumbered boat no second arrival, though her pier is renamed meanwhile" {
  renamed = renaming(example, "Kadıköy", "Rıhtım")
  with_server(example, () => {
    broadcast(voyage("Kadıköy 07:00-07:30"))
    restart_with(numbering(example, moda, new_moda, []))
    broadcast(one_report("07:54:50", "Kadıköy", speed: 13), new_moda)
    restart_with(numbering(renamed, moda, new_moda, []))
    broadcast(k1_way("08:00"), new_moda)
    restart_with(renumbered(renamed))
    expect calls_on().filter(row => row.contains("Rıhtım"))
      == ["Moda Rıhtım <07:00:00 08:00:00 - K1"]
  })
}

fn coming_in(until: Str) -> List<Fix> {
  voyage("midway 07:45, Kadıköy 07:55").filter(fix => fix.at < moment(until))
}

test "a renumbered boat that was heard under way, and then at her berth, has made two calls" {
  expect at_kadikoy_after(coming_in(until: "07:55:00"))
    == ["Moda Kadıköy <07:00:00 <07:55:00 - -", "Moda Kadıköy 07:55:00 08:00:00 - K1"]
}

test "a renumbered boat that was heard under way, and then arrived unheard, has made two calls" {
  expect at_kadikoy_after(coming_in(until: "07:50:00"))
    == ["Moda Kadıköy <07:00:00 <07:55:00 - -", "Moda Kadıköy <07:55:00 08:00:00 - K1"]
}

test "a departure under a former number stays assigned, and can be assigned under her name" {
  with_server(example_and_k3, () => {
    broadcast(morning("09:01"))
    expect says("ASSIGN 2026-10-05 K1 Moda 09:01:00") == "OK 0"
    restart_with(renumbered(example_and_k3))
    expect row_of("K1") == "K1 08:00:00 completed Moda - +61:00 +61:00 -"
    expect corrections_on() == ["ayse K1 assign - Moda 09:01:00"]

    to_k3 = "ASSIGN 2026-10-05 K3 Moda 09:01:00"
    expect says(to_k3) == "ERR departure assigned to K1 on 2026-10-05"
    expect ask("RESTORE 2026-10-05 K1\n{to_k3}") == ["OK 0", "OK 0"]
    assigned = "K3 08:08:00 completed Moda Suadiye +53:00 +53:00 -"
    expect row_of("K3") == assigned

    // That correction goes with the number that logged the departure.
    restart_with(example_and_k3)
    expect row_of("K3") == assigned
  })
}

test "the departure that's shown for a call left open under a former number can be assigned" {
  // She's next heard at Haydarpaşa, or still at Kadıköy.
  (heard_again, left, row) = each(
    ("09:04:00", "<09:04:00", "completed Moda Suadiye - +53:00 -"),
    ("09:00:00", "09:01:00", "completed Moda Suadiye +53:00 +53:00 -"),
  )
  fixes = morning("09:01")
  with_server(example, () => {
    listing_late(
      fixes.filter(fix => fix.at < moment("08:58")),
      fixes.filter(fix => fix.at >= moment(heard_again)),
    )
    restart_with(renumbered(example_and_k3))
    expect says("ASSIGN 2026-10-05 K3 Moda {left}") == "OK 0"
    expect row_of("K3") == "K3 08:08:00 {row}"
    restart_with(numbering(example_and_k3, moda, 271_000_009, [moda, new_moda]))
    expect row_of("K3") == "K3 08:08:00 {row}"
    expect says("ASSIGN 2026-10-05 K1 Moda {left}") == "ERR departure assigned to K3 on 2026-10-05"
  })
}

test "a trip that was logged and assigned under two of her numbers is credited once" {
  spare =
    example_and_k3.replace(`"vessels": [`, `"vessels": [{"name": "Spare", "mmsi": 271000008},`)
  with_server(spare, () => {
    broadcast(morning("08:05"), moda)
    broadcast(morning("08:05"), new_moda)
    expect ask("ASSIGN 2026-10-05 K3 Moda 08:05:00\nASSIGN 2026-10-05 K1 Spare 08:05:00")
      == ["OK 0", "OK 0"]
    restart_with(renumbered(example_and_k3))
    for _ in ["assigned", "restored"] {
      expect row_of("K1").starts_with("K1 08:00:00 completed Moda - +5:00 ")
      expect row_of("K3") == "K3 08:08:00 not_seen - - - - -"
      _ = ask("RESTORE 2026-10-05 K1\nRESTORE 2026-10-05 K3")
    }
  })
}
