// Writes AIS sentences for the tests. It follows the standard, and shares no code with the reader.
import time
import ./geo { Fix }

const alphabet = "0123456789:;<=>?@ABCDEFGHIJKLMNOPQRSTUVW`abcdefghijklmnopqrstuvw"

pub fn sealed(body: Str) -> Text {
  var sum = u8(0)
  for byte in body.bytes { sum ^= byte }
  "{body}*{sum.hex(2)}"
}

// Packs each value into the given number of bits.
fn payload(fields: [(Int, Int)]) -> Text {
  var bits = List<Int>(), text = ""
  for (value, width) in fields {
    for bit in reverse 0..width { bits.push((value >> bit) & 1) }
  }

  for six in bits.chunks(6) {
    text.push(alphabet[32 * six[0] + 16 * six[1] + 8 * six[2] + 4 * six[3] + 2 * six[4] + six[5]])
  }

  text
}

// A message of type 1, with any values at all. A repeater raises `repeats`, and sends its own
// radio state.
pub fn raw_sentence(
  mmsi: Int,
  speed: Int,
  latitude: Int,
  longitude: Int,
  second: Int,
  repeats: Int = 0,
  radio: Int = 0,
) -> Text {
  packed = payload([
    (1, 6),
    (repeats, 2),
    (mmsi, 30),
    (0, 4),
    (0, 8),
    (speed, 10),
    (0, 1),
    (longitude, 28),
    (latitude, 27),
    (3600, 12),
    (511, 9),
    (second, 6),
    (0, 6),
    (radio, 19),
  ])
  "!{sealed("AIVDM,1,1,,A,{packed},0")}"
}

pub fn sentence(mmsi: Int, fix: Fix, repeats: Int = 0, radio: Int = 0) -> Text {
  second = time.time_of_day(fix.at).second
  raw_sentence(
    mmsi, fix.speed, fix.position.latitude, fix.position.longitude, second, repeats, radio,
  )
}

// Adds the tag block of a receiver that heard the sentence at that time.
pub fn tagged(line: Str, heard_at: Moment) -> Text {
  "\\{sealed("c:{heard_at.seconds()}")}\\{line}"
}
