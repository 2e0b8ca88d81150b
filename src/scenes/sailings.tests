// What SAILINGS, STOPS and PUNCTUALITY show.
import server/scenarios
import /src/main { with_server }
import ./helpers/clients { ask, broadcast, row_of }
import ./helpers/configs { noon_and_night, suadiye }
import ./helpers/voyages { crossing, today, voyage }

with scenarios

test "managers read a skipped pier and a substitute boat" {
  with_server(noon_and_night, () => {
    broadcast(crossing())
    broadcast(voyage("Karaköy 11:48-11:51, Kadıköy 11:59-12:00", today), suadiye)
    expect ask("SAILINGS 2027-03-01") == [
      "OK 5",
      "sailing due status vessel substitute_for departure_delay arrival_delay skipped",
      "N2 00:05:00 not_seen - - - - -",
      "K1 11:30:00 completed Moda - +2:00 -2:00 Haydarpaşa",
      "K2 11:45:00 completed Suadiye Moda +6:00 +6:00 -",
      "N1 23:55:00 pending - - - - -",
    ]
    expect ask("STOPS 2027-03-01 K1") == [
      "OK 4",
      "pier due arrived departed delay mark",
      "Kadıköy 11:30:00 <11:30:00 11:32:00 +2:00 on_time",
      "Haydarpaşa 11:35:00 - - - skipped",
      "Karaköy 11:42:00 11:40:00 - -2:00 on_time",
    ]
    expect ask("STOPS 2027-03-01 K9") == ["ERR no such sailing on that day"]
  })
}

test "a sailing is running between its piers" {
  with_server(noon_and_night, () => {
    fixes = voyage("Kadıköy 11:28-11:30, Haydarpaşa 11:34-11:35, Karaköy 11:42-11:43", today)
    broadcast(fixes[..60])
    expect row_of("K1", today) == "K1 11:30:00 running Moda - +0:00 - -"
    broadcast(fixes[60..])
    expect row_of("K1", today) == "K1 11:30:00 completed Moda - +0:00 +0:00 -"
  })
}

test "punctuality is added up by day and in total" {
  with_server(noon_and_night, () => {
    broadcast(voyage("Kadıköy 11:28-11:32, Haydarpaşa 11:36-11:37", "2027-02-28"))
    broadcast(voyage("anchorage 23:00-23:01", "2027-02-28"))  // Or she'd seem to lie there still.
    broadcast(voyage("Kadıköy 23:58-24:01, Karaköy 24:10-24:11", "2027-02-28"))
    broadcast(crossing())
    broadcast(voyage("Karaköy 11:48-11:51, Kadıköy 11:59-12:00", today), suadiye)
    expect ask("PUNCTUALITY 2027-02-28 2027-03-02") == [
      "OK 5",
      "day completed partial not_seen open substituted skipped on_time early late percent canceled delivered",
      "2027-02-28 1 1 2 0 0 0 3 0 1 75.0 0 75.0",
      "2027-03-01 2 0 1 1 1 1 2 0 2 50.0 0 40.0",
      "2027-03-02 0 0 0 4 0 0 0 0 0 - 0 -",
      "total 3 1 3 5 1 1 5 0 3 62.5 0 55.5",
    ]
  })
}
