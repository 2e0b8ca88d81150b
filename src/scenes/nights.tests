// Calls that last past midnight, and which day a trip near midnight goes to.
import server/scenarios
import /src/geo { Fix }
import /src/istanbul
import /src/main { with_server }
import ./helpers/clients { ask, broadcast, calls_on, row_of, stops_of }
import ./helpers/configs { harbor, noon_and_night, scheduling, suadiye }
import ./helpers/voyages { clock_of, moment, today, voyage }

with scenarios

// She's heard for half a minute before she leaves the pier, and for a minute after. The time counts
// from the day's midnight.
fn heard_leaving(pier: Str, leaves: Duration, day: Str) -> List<Fix> {
  voyage(
    "{pier} {clock_of(leaves - 30s)}-{clock_of(leaves)}, anchorage {clock_of(leaves + 1m)}",
    day,
  )
}

// A daily crossing by Moda, which leaves this long after midnight and takes 20 minutes.
fn daily(name: Str, origin: Str, goal: Str, leaves: Duration) -> Text {
  due = [leaves, leaves + 20m].map(at => clock_of(at))
  "{name} Moda: {origin} {due[0].trim_suffix(":00")}, {goal} {due[1].trim_suffix(":00")}"
}

test "a call that lasts overnight is listed on both days" {
  with_server(noon_and_night, () => {
    broadcast(voyage("Kadıköy 23:58-24:01, Karaköy 24:10-24:11", "2027-02-28"))
    expect calls_on("2027-02-28") == ["Moda Kadıköy <23:58:00 2027-03-01T00:01:00 - N1"]
    expect calls_on(today)[0] == "Moda Kadıköy <2027-02-28T23:58:00 00:01:00 - N1"
  })
}

test "a call that lasts overnight shows the next day's sailing on both days" {
  with_server(noon_and_night, () => {
    broadcast(voyage("Kadıköy 23:58-24:05, Karaköy 24:15-24:16", "2027-02-28"), suadiye)
    expect calls_on("2027-02-28") == ["Suadiye Kadıköy <23:58:00 2027-03-01T00:05:00 - N2"]
    expect calls_on(today)[0] == "Suadiye Kadıköy <2027-02-28T23:58:00 00:05:00 - N2"
  })
}

test "a call that lasts for days shows both of its sailings on each of them" {
  with_server(noon_and_night, () => {
    // K1 on 24 February, and K2 five days later.
    broadcast(voyage("Kadıköy 11:28-11:30, Karaköy 11:42-11:43", "2027-02-24"))
    broadcast(voyage("Karaköy 11:43-11:45, Kadıköy 11:53-11:54", today))
    for day in ["2027-02-24", "2027-02-26", "2027-03-01"] {
      expect ask("CALLS {day}")
        .any(row => row.starts_with("Moda Karaköy ") and row.ends_with(" K1 K2"))
    }
  })
}

type Departure = Int where 0 <= it < 29 * 60 + 40  // In minutes after midnight.
type Lateness = Int where -15 <= it <= 60
type Nights = Int where 2 <= it <= 4

test "CALLS gives a call's sailings on every day of it, whenever they run and however long it is" (
  inward: Departure,
  inward_late: Lateness,
  outward: Departure,
  outward_late: Lateness,
  nights: Nights,
) {
  // She sets out on the day after this, or just before that begins.
  eve = "2027-02-21"
  set_out = 24h + 1m * (inward + inward_late)
  leaves = 24h + 24h * nights + 1m * (outward + outward_late)
  arrives = set_out + 20m
  sailings = [
    daily("In", "Kadıköy", "Karaköy", 1m * inward),
    daily("Out", "Karaköy", "Kadıköy", 1m * outward),
  ]
  with_server(scheduling(harbor, sailings), () => {
    broadcast(
      heard_leaving("Kadıköy", set_out, eve)
        + voyage("Karaköy {clock_of(arrives)}-{clock_of(arrives + 30s)}", eve)
        + heard_leaving("Karaköy", leaves, eve)
        + heard_leaving("Kadıköy", leaves + 20m, eve)
    )
    midnight = moment("00:00", eve)
    for day in istanbul.date(midnight + arrives).through(istanbul.date(midnight + leaves)) {
      expect ask("CALLS {day}")
        .any(row => row.starts_with("Moda Karaköy ") and row.ends_with(" In Out"))
    }
  })
}

test "a trip at midnight is credited to one day's sailing only" {
  with_server(noon_and_night, () => {
    broadcast(voyage("Kadıköy 23:58-24:01, Karaköy 24:10-24:11", "2027-02-28"))
    expect row_of("N1", "2027-02-28") == "N1 23:55:00 completed Moda - +6:00 +5:00 -"
    expect row_of("N2", today) == "N2 00:05:00 not_seen - - - - -"
  })
}

test "a trip isn't credited on two days, even if their matchings differ all night" {
  // Each trip is 48 minutes late for one hourly sailing, or 12 early for the next, and those fit
  // equally well. So the trips all go one way or the other, depending on where a matching begins.
  sailings = List.filled_by(24, hour => daily("H{hour}", "Kadıköy", "Karaköy", 1h * hour))
  with_server(scheduling(harbor, sailings), () => {
    for hour in 0..60 {
      (leaves, day) = (1h * hour + 48m, "2027-02-26")
      broadcast(heard_leaving("Kadıköy", leaves, day) + heard_leaving("Karaköy", leaves + 20m, day))
    }

    expect stops_of("H23", "2027-02-27")[0] == "Kadıköy 23:00:00 <23:47:30 23:48:00 +48:00 late"
    expect stops_of("H0", "2027-02-28")[0] == "Kadıköy 00:00:00 - - - not_seen"
    expect stops_of("H1", "2027-02-28")[0] == "Kadıköy 01:00:00 <00:47:30 00:48:00 -12:00 early"

    // CALLS and PUNCTUALITY agree with those, for each of the boat's 60 trips.
    expect ask("CALLS 2027-02-27").last() == "Moda Kadıköy <23:47:30 23:48:00 - H23"
    expect calls_on("2027-02-28")[0] == "Moda Karaköy <00:07:30 00:08:00 H23 -"
    expect ask("PUNCTUALITY 2027-02-26 2027-02-28")[5].starts_with("total 60 0 12 ")
  })
}
