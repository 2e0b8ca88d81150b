// The config files that scenes run the server with. They're edited as text, as an operator would.
import json

pub const moda = 271_000_001
pub const suadiye = 271_000_002

const example_bytes: [u8] = embed "../../../example/config.json"

// The README's example. K1 is due at Kadıköy at 08:00, Haydarpaşa at 08:04 and Karaköy at 08:20, on
// weekdays. K2 leaves Karaköy at 08:30, and is back at Kadıköy at 08:50. Both are Moda's.
pub const example: Text = example_bytes.utf8_lossy()

const more_piers = """
  "piers": [
    \{"name": "Harem", "latitude": 41.0100, "longitude": 29.0100},
    \{"name": "Üsküdar", "latitude": 41.0275, "longitude": 29.0150},
    \{"name": "Beşiktaş", "latitude": 41.0410, "longitude": 29.0075},
    \{"name": "Ortaköy", "latitude": 41.0470, "longitude": 29.0260},
  """

// The example's boats and piers, with four more piers and no sailings.
pub const harbor: Text =
  "{example.replace(`"piers": [`, more_piers).cut_text(`"timetable"`).0}\"timetable\": []}"

// Adds daily sailings, each written as in "K1 Moda: Kadıköy 08:00, Karaköy 08:20".
pub fn scheduling(config: Str, sailings: [Text]) -> Text {
  added = sailings.map(sailing => sailing_json(sailing)).join(",")
  config.replace(`"timetable": [`, "\"timetable\": [{added},").replace(",]", "]")
}

fn sailing_json(sailing: Str) -> Text {
  words = sailing.words().map(word => word.trim_chars(ascii_set(":,")))
  stops = words[2..].chunks(2)
    .map(stop => json.object().put("pier", stop[0]).put("time", stop[1]).finish())
  "\{\"name\": \"{words[0]}\", \"vessel\": \"{words[1]}\", \"stops\": [{stops.join(",")}]}"
}

// The example's sailings, except that K1 also stops at Harem.
pub const via_harem: Text = scheduling(harbor, [
  "K1 Moda: Kadıköy 08:00, Haydarpaşa 08:04, Harem 08:12, Karaköy 08:20",
  "K2 Moda: Karaköy 08:30, Kadıköy 08:50",
])

// The example, and a sailing of Suadiye's that follows K1 by eight minutes.
pub const example_and_k3: Text =
  scheduling(example, ["K3 Suadiye: Kadıköy 08:08, Haydarpaşa 08:12, Karaköy 08:28"])

// For scenes that depend on the server's clock, which starts at noon. K1 and K2 aren't over by
// then.
pub const noon_and_night: Text = scheduling(harbor, [
  "K1 Moda: Kadıköy 11:30, Haydarpaşa 11:35, Karaköy 11:42",
  "K2 Moda: Karaköy 11:45, Kadıköy 11:53",
  "N1 Moda: Kadıköy 23:55, Karaköy 24:05",
  "N2 Suadiye: Kadıköy 00:05, Karaköy 00:15",
])

// A sailing with two middle piers, to add to `harbor`.
pub const out_line = "L1 Moda: Kadıköy 08:00, Üsküdar 08:15, Beşiktaş 08:25, Ortaköy 08:35"

// Gives a pier a new name, in the timetable too, and lists the old one.
pub fn renaming(config: Str, former: Str, current: Str) -> Text {
  config
    .replace(former, current)
    .replace("\"name\": \"{current}\"", "\"name\": \"{current}\", \"former_names\": [\"{former}\"]")
}

// Gives the vessel that the config first had under `first` this number, and these former ones.
pub fn numbering(config: Str, first: Int, current: Int, former: [Int]) -> Text {
  config.replace("\"mmsi\": {first}", "\"mmsi\": {current}, \"former_mmsis\": {former}")
}
