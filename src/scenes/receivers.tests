// Which of the receivers' lines are counted, and how they're saved.
import tasks
import server/scenarios { power_loss, send_sigterm, set_disk_fault, start, wait }
import /src/geo { Fix, Speed }
import /src/main { with_server }
import /src/sketch { noon }
import /src/transmitter
import ./helpers/clients { ask, broadcast, calls_on, forward, forward_all, rows, stats }
import ./helpers/configs { example, moda, noon_and_night }
import ./helpers/voyages {
  crossing, crossing_calls, moment, one_report, position_of, today, voyage,
}

with scenarios

fn at_kadikoy(mmsi: Int, at: Moment) -> Text {
  transmitter.sentence(mmsi, Fix { at, position: position_of("Kadıköy"), speed: 3 })
}

const unheard = "Moda 271000001 - - - - -"
const heard_at_noon = "Moda 271000001 2027-03-01T12:00:00 40.99280 29.02300 0.3 -"

test "the fleet is listed before any of it has been heard" {
  with_server(noon_and_night, () => {
    expect ask("FLEET") == [
      "OK 3",
      "vessel mmsi heard latitude longitude knots pier",
      "Moda 271000001 - - - - -",
      "Suadiye 271000002 - - - - -",
    ]
  })
}

test "the fleet list shows where a ferry is moored" {
  with_server(noon_and_night, () => {
    for at in [noon - 20s, noon] { forward("receiver", at_kadikoy(moda, at)) }
    expect rows("FLEET")[0].ends_with(" Kadıköy")
  })
}

test "a broadcast that several receivers forward at once counts once" {
  with_server(noon_and_night, () => {
    simulate(only: [], () => {
      _ = tasks.map_index(3, i => forward("receiver-{i}", "{at_kadikoy(moda, noon)}\r\n"))
    })

    expect rows("FLEET")[0] == heard_at_noon
    expect stats() == ["counted 1", "duplicate 2"]
  })
}

test "a copy that comes a minute late, after a restart, is still a duplicate" {
  with_server(noon_and_night, () => {
    forward("near", at_kadikoy(moda, noon))
    power_loss()
    start([])
    wait(1m)
    forward("far", at_kadikoy(moda, noon))
    expect rows("FLEET")[0] == heard_at_noon
    expect stats() == ["duplicate 1"]
  })
}

// Moda's broadcast from Haydarpaşa at 08:03:00, as it's heard at this time.
fn hear_haydarpasa(clock: Str, repeats: Int) {
  fix = Fix { at: moment("08:03"), position: position_of("Haydarpaşa"), speed: 0 }
  line = transmitter.sentence(moda, fix, repeats, radio: 7 * repeats)
  forward("receiver", transmitter.tagged(line, moment(clock)))
}

test "a repeater's late copy doesn't count again, even across a restart" {
  with_server(example, () => {
    hear_haydarpasa("08:03:00", repeats: 0)
    hear_haydarpasa(each("08:04:00", "08:05:59"), repeats: 1)
    expect stats() == ["counted 1", "duplicate 1"]
    power_loss()
    start([])
    hear_haydarpasa("08:05:00", repeats: 3)
    expect stats() == ["duplicate 1"]
    expect calls_on().is_empty()
  })
}

test "a repeater's copy counts if it's the only one in three minutes" {
  with_server(example, () => {
    hear_haydarpasa("08:04:00", repeats: 1)
    expect stats() == ["counted 1"]
    hear_haydarpasa("08:07:00", repeats: 2)
    expect stats() == ["counted 2"]
  })
}

test "a bad checksum moves no vessel, and doesn't spoil the rest of its datagram" {
  with_server(noon_and_night, () => {
    good = at_kadikoy(moda, noon)
    damaged = good.replace(",A,", ",B,")
    forward("receiver", damaged)
    expect rows("FLEET")[0] == unheard

    forward("receiver", "{damaged}\r\nnoise\n\n{at_kadikoy(271_999_999, noon)}\r\n{good}")
    expect rows("FLEET")[0] == heard_at_noon
    expect stats() == ["counted 1", "not_in_fleet 1", "malformed 1", "bad_checksum 2"]
  })
}

test "a line with fields after its checksum, two tag blocks or a fraction of a second is refused" {
  line = at_kadikoy(moda, noon)
  with_server(example, () => {
    forward_all("receiver", [
      "{line},r003,1791147620",
      transmitter.tagged(transmitter.tagged(line, noon), noon),
      "\\{transmitter.sealed("c:{noon.seconds()}.250")}\\{line}",
    ])
    expect stats() == ["malformed 2", "bad_checksum 1"]
    expect rows("FLEET")[0] == unheard
  })
}

test "only the operator's receivers are believed" {
  with_server(noon_and_night.replace("127.0.0.1", "10.0.0.0/8"), () => {
    forward("stranger", at_kadikoy(moda, noon))
    expect rows("FLEET")[0] == unheard
    expect stats() == ["unknown_sender 1"]
  })
}

fn requiring_tags(config: Str) -> Text {
  config.replace(`"receivers"`, `"require_tags": true, "receivers"`)
}

test "with require_tags, an untagged receiver's backlog gives a moored boat no second arrival" {
  with_server(requiring_tags(noon_and_night), () => {
    broadcast(voyage("Kadıköy 11:58-12:00", today))

    // Her approach, ten minutes ago.
    for step in 0..5 {
      position = position_of("Kadıköy", metres_north: 900 - 50 * step)
      fix = Fix { at: noon - 10m + 10s * step, position, speed: 100 }
      forward("untagged", transmitter.sentence(moda, fix))
      wait(10s)
    }

    wait(1m)
    broadcast(voyage("Kadıköy 12:01-12:02", today).first_items(4))
    expect calls_on(today) == ["Moda Kadıköy <11:58:00 - - -"]
  })
}

fn untagged_at_kadikoy() -> Text {
  transmitter.sentence(moda, Fix { at: noon, position: position_of("Kadıköy"), speed: 0 })
}

test "with require_tags, an untagged report doesn't make an earlier tagged one late" {
  with_server(requiring_tags(example), () => {
    forward("receiver", untagged_at_kadikoy())
    broadcast(one_report("08:03", "Haydarpaşa"))
    expect stats() == ["counted 1", "untagged 1"]
  })
}

test "without require_tags an untagged report is counted, and STATS still has its untagged row" {
  with_server(example, () => {
    forward("receiver", untagged_at_kadikoy())
    expect stats() == ["counted 1"]
    expect ask("STATS").last() == "untagged 0"
  })
}

type Northing = Int where -500 <= it <= 4_000  // In metres from Kadıköy.

// A report with no time tag, though it may have a tag block that names its receiver.
data Untagged { is_ours: Bool, north: Northing, speed: Speed, second: u8, has_block: Bool }

test "with require_tags, no untagged reports change what managers read" (
  noise: [List<Untagged>; 3],
) {
  with_server(requiring_tags(noon_and_night), () => {
    fixes = crossing()
    for index, part in [fixes[..6], fixes[6..40], fixes[40..]] {
      broadcast(part)
      fleet = ask("FLEET")
      forward_all("untagged", noise[index].map(each => {
        fix = Fix {
          at: noon + 1s * each.second,
          position: position_of("Kadıköy", metres_north: each.north),
          speed: each.speed,
        }

        line = transmitter.sentence(if each.is_ours { moda } else { 271_999_999 }, fix)
        if each.has_block { "\\{transmitter.sealed("s:moda")}\\{line}" } else { line }
      }))

      expect ask("FLEET") == fleet
    }

    expect ask("CALLS 2027-03-01") == crossing_calls
    expect ask("STATS").last() == "untagged {noise.sum(part => part.count(each => each.is_ours))}"
  })
}

test "reports wait out a full disk, and keep the time at which they were heard" {
  with_server(noon_and_night, () => {
    set_disk_fault(:full)
    forward("receiver", at_kadikoy(moda, noon - 10s))
    forward("receiver", at_kadikoy(moda, noon))
    wait(5m)
    expect rows("FLEET")[0] == unheard

    set_disk_fault(:ok)
    wait(1m)
    expect rows("FLEET")[0] == heard_at_noon
    expect stats() == ["counted 2"]
  })
}

test "a shutdown saves the reports that are waiting" {
  with_server(noon_and_night, () => {
    set_disk_fault(:slow(1s))
    forward("receiver", at_kadikoy(moda, noon - 10s))
    forward("receiver", at_kadikoy(moda, noon))
    send_sigterm()
    set_disk_fault(:ok)
    start([])
    expect rows("FLEET")[0] == heard_at_noon
  })
}
