// When a boat has arrived and departed.
import tasks
import server/scenarios { power_loss, start, wait }
import /src/geo { Fix }
import /src/main { with_server }
import ./helpers/clients { ask, broadcast, calls_on, forward, tagged_lines }
import ./helpers/configs { example, noon_and_night }
import ./helpers/voyages { crossing, crossing_calls, moored_with_strays, today, voyage }

with scenarios

test "a crossing that three receivers hear is two calls, and the pier that it passes isn't one" {
  with_server(noon_and_night, () => {
    simulate(only: [], () => {
      _ = tasks.map_index(3, i => broadcast(crossing(), receiver: "receiver-{i}"))
    })

    expect ask("CALLS 2027-03-01") == crossing_calls
    expect ask("CALLS 2027-02-28") == ["OK 1", crossing_calls[1]]
  })
}

test "stray reports of three knots or less don't give a moored boat a second arrival" {
  with_server(example, () => {
    broadcast(moored_with_strays(each(12, 30)))
    expect calls_on() == ["Moda Kadıköy <07:30:00 - - -"]
  })
}

test "a boat that's heard off its pier at over three knots has left it" {
  with_server(example, () => {
    broadcast(moored_with_strays(31))
    expect calls_on() == ["Moda Kadıköy <07:30:00 07:42:00 - -", "Moda Kadıköy 07:48:00 - - -"]
  })
}

test "a boat that creeps to the next pier departs and arrives" {
  creeping = voyage("Kadıköy 07:55-08:00, Haydarpaşa 08:08-08:08:50")
    .map(fix => Fix { ..fix, speed: min(fix.speed, 25) })
  with_server(example, () => {
    broadcast(creeping)
    expect calls_on() == ["Moda Kadıköy <07:55:00 08:00:00 - K1", "Moda Haydarpaşa 08:08:00 - K1 -"]
  })
}

test "a restart while a ferry is moored makes no second arrival" {
  with_server(noon_and_night, () => {
    fixes = crossing()
    broadcast(fixes[..6])
    expect calls_on(today)[0] == "Moda Kadıköy <11:30:00 - - -"
    power_loss()
    start([])
    broadcast(fixes[6..])
    expect ask("CALLS 2027-03-01") == crossing_calls
  })
}

test "whatever fails, a call that was read is kept, and sending again doubles nothing" {
  with_server(noon_and_night, () => {
    fixes = crossing()
    broadcast(fixes[..6])
    expect ask("CALLS 2027-03-01").size == 3
    simulate(() => forward("receiver", tagged_lines(fixes[6..]).join("\n")))

    expect calls_on(today)[0].starts_with("Moda Kadıköy <11:30:00 ")
    broadcast(fixes, receiver: "receiver-again")
    wait(10s)
    expect ask("CALLS 2027-03-01") == crossing_calls
  })
}
