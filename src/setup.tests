const sample = """
  \{
    "receivers": ["10.0.0.0/24", "192.0.2.7"],
    "vessels": [\{"name": "Moda", "mmsi": 1}, \{"name": "Suadiye", "mmsi": 2}],
    "piers": [
      \{"name": "a", "latitude": 41.0, "longitude": 29},
      \{"name": "b", "latitude": 41.003, "longitude": 29}
    ],
    "timetable": [
      \{"name": "night", "vessel": "Suadiye", "days": ["fri", "sat"],
        "stops": [\{"pier": "b", "time": "23:50"}, \{"pier": "a", "time": "24:15"}]},
      \{"name": "day", "vessel": "Moda", "until": "2027-03-05", "except": ["2027-03-02"],
        "stops": [\{"pier": "a", "time": "08:00"}, \{"pier": "b", "time": "08:20"}]},
      \{"name": "day", "vessel": "Moda", "from": "2027-03-06",
        "stops": [\{"pier": "a", "time": "09:00"}, \{"pier": "b", "time": "09:20"}]}
    ]
  }
  """

fn last_stops_on(day_of_march: time.Day) -> List<Text> {
  day = time.Date.of(2027, 3, day_of_march) else panic("March has 31 days")
  json.decode<Setup>(sample)
    .sailings_on(day)
    .map(sailing => { "{sailing.name} {sailing.rostered} {sailing.stops[1].due}" })
}

test "a day's sailings follow the weekdays, seasons and exceptions, and are in order" {
  expect last_stops_on(1) == ["day 1 2027-03-01T05:20:00.000Z"]
  expect last_stops_on(2).is_empty()
  expect last_stops_on(5) == ["day 1 2027-03-05T05:20:00.000Z", "night 2 2027-03-05T21:15:00.000Z"]
  expect last_stops_on(6) == ["day 1 2027-03-06T06:20:00.000Z", "night 2 2027-03-06T21:15:00.000Z"]
  expect last_stops_on(7) == ["day 1 2027-03-07T06:20:00.000Z"]
}

test "a mistake in the config is named" {
  expect json.decode<Setup>(sample).mistake() is none
  for (right, wrong, mistake) in [
    (`"name": "Suadiye"`, `"name": "Moda"`, "two vessels are named Moda"),
    (`"mmsi": 2`, `"mmsi": 1`, "two vessels have the MMSI 1"),
    (`"name": "b"`, `"name": "a"`, "two piers are named a"),
    ("41.003", "41.0026", "the circles of a and b must be over 100 m apart"),
    (`"vessel": "Suadiye"`, `"vessel": "X"`, "sailing night has the unknown vessel X"),
    (`"a", "time": "24:15"`, `"c", "time": "24:15"`, "sailing night has the unknown pier c"),
    (`"a", "time": "24:15"`, `"b", "time": "24:15"`, "sailing night stops at b twice in a row"),
    ("24:15", "00:15", "sailing night has 00:15 after 23:50"),
    (`, {"pier": "a", "time": "24:15"}`, "", "sailing night needs two stops"),
    (`"until"`, `"from": "2027-04-01", "until"`, "sailing day ends before its first day"),
    ("2027-03-06", "2027-03-05", "sailing day is listed twice for the same days"),
  ] {
    expect json.decode<Setup>(sample.replace(right, wrong)).mistake() == mistake
  }
}

test "a former name is listed once, isn't a current one, and can't be used in the timetable" {
  for (of_a, of_b, mistake) in [
    (`"x", "x"`, "", "the former name x is listed twice"),
    (`"x"`, `"y", "x"`, "the former name x is listed twice"),
    (`"a"`, "", "the former name a is a pier's current name"),
    (`"b"`, "", "the former name b is a pier's current name"),
    (`"x", "y"`, `"z"`, "sailing night has the unknown pier x"),
  ] {
    config = sample
      .replace(`"name": "a"`, "\"name\": \"a\", \"former_names\": [{of_a}]")
      .replace(`"name": "b"`, "\"name\": \"b\", \"former_names\": [{of_b}]")
      .replace(`"a", "time": "24:15"`, `"x", "time": "24:15"`)
    expect json.decode<Setup>(config).mistake() == mistake
  }
}

test "a value that's out of range isn't read" {
  (right, wrong) = each(
    ("24:15", "30:00"),
    ("24:15", "24:60"),
    ("08:00", "8:00"),
    ("41.003", "91"),
    ("night", "a,b"),
    ("Suadiye", "Barış Manço"),
  )
  expect json.decode<Setup>(sample.replace(right, wrong)) fails _
}
