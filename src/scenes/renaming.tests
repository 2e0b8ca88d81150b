// Giving a pier a new name.
import server/scenarios { checkpoint, send_sigterm, start, write_file }
import /src/geo { Fix }
import /src/main { restart_with, with_server }
import ./helpers/clients { ask, broadcast, calls_on, stops_of }
import ./helpers/configs { example, noon_and_night, renaming, via_harem }
import ./helpers/voyages {
  Landing, Move, crossing, drawn_voyage, k1_way, moment, on_to_karakoy, one_report, to_haydarpasa,
  today,
}

with scenarios

fn config_with_gar() -> Text { renaming(example, "Haydarpaşa", "Gar") }

test "a renamed pier keeps its calls, whether they're over, in progress or just beginning" {
  fixes = k1_way("08:00")
  renamed_at = moment(each("08:30:00", "08:03:30", "08:03:00"))
  with_server(example, () => {
    broadcast(fixes.filter(fix => fix.at <= renamed_at))
    restart_with(config_with_gar())
    broadcast(fixes.filter(fix => fix.at > renamed_at))
    expect stops_of("K1")[1] == "Gar 08:04:00 08:03:00 08:04:00 +0:00 on_time"
    expect calls_on()[1] == "Moda Gar 08:03:00 08:04:00 K1 K1"

    // The log itself is as it was.
    restart_with(example)
    expect calls_on()[1] == "Moda Haydarpaşa 08:03:00 08:04:00 K1 K1"
  })
}

test "a renamed pier keeps the note that a boat slowed there" {
  with_server(example, () => {
    broadcast(to_haydarpasa() + one_report("08:03", "Haydarpaşa") + on_to_karakoy("08:06"))
    restart_with(config_with_gar())
    expect stops_of("K1")[1] == "Gar 08:04:00 - - - not_seen"
  })
}

test "a vessel's calls are kept when it leaves the fleet, or its pier is renamed" {
  with_server(noon_and_night, () => {
    broadcast(crossing())
    send_sigterm()
    write_file(
      "config.json",
      noon_and_night.replace("271000001", "271000003").replace("Karaköy", "Galata"),
    )
    start([])
    expect calls_on(today)
      == ["271000001 Kadıköy <11:30:00 11:32:00 - -", "271000001 Karaköy 11:40:00 - - -"]
  })
}

test "a former name that's another pier's stops the server from starting" {
  with_server(example, () => {
    since = checkpoint()
    restart_with(config_with_gar().replace("Haydarpaşa", "Karaköy"))
    expect since.exit_codes() == [0, 2] and since.was_logged("Karaköy")
  })
}

// What managers read after a restart that comes between these reports, and again at the end.
fn replies_across(first: Str, earlier: [Fix], second: Str, later: [Fix]) -> List<Text> {
  commands = ["FLEET", "CALLS 2026-10-05", "SAILINGS 2026-10-05", "STOPS 2026-10-05 K1"].join("\n")
  var replies = List<Text>()
  with_server(first, () => {
    broadcast(earlier)
    restart_with(second)
    replies += ask(commands)
    broadcast(later)
    replies += ask(commands)
  })

  replies
}

test "after any renaming, at any time, the replies are as if the piers had always had those names" (
  moves: [Move; 8],
  cut: u8,
  is_renamed: [Bool; 4],
) {
  var renamed = via_harem, always = via_harem
  for at, landing in Landing.all {
    if not is_renamed[at] { continue }
    renamed = renaming(renamed, landing.former, landing.current)
    always = always.replace(landing.former, landing.current)
  }

  fixes = drawn_voyage(moves)
  (earlier, later) = (fixes.first_items(cut), fixes[min(Int(cut), fixes.size)..])
  expect replies_across(via_harem, earlier, renamed, later)
    == replies_across(always, earlier, always, later)
}
