// Unpacks a sentence's six-bit payload into a position report (ITU-R M.1371).
must not panic

import sha256
import ./fleet { Mmsi }
import ./geo { Fix, Latitude, Longitude, Position, Speed }
import ./nmea { Unread }

// One receiver's hearing of one broadcast. Only `read` makes one.
pub type Report {
  pub readonly mmsi: Mmsi,
  pub readonly fix: Fix,
  pub readonly fingerprint: u64,  // The same for every receiver, but not for a repeater's copy.
  pub readonly content: Content,
  pub readonly is_repeated: Bool,
  pub readonly heard_at: Moment,
  pub readonly is_tagged: Bool,  // The receiver gave a time.
}

// The fields by which a repeater's copy is known, since it changes others.
pub data Content { position: Position, speed: Speed, second: u32 }

// The size of a message, and the first bit of each field that's read.
table Layout       | size: Int | speed: Int | longitude: Int | latitude: Int | second: Int {
  class_a          | 168       | 50         | 61             | 89            | 137
  class_b          | 168       | 46         | 57             | 85            | 133
  class_b_extended | 312       | 46         | 57             | 85            | 133
}

table layout_of(message_type: Int) -> Layout? {
  1..=3 => :class_a
  18    => :class_b
  19    => :class_b_extended
  else  => none
}

const second_not_given = 60  // Higher values mean that the position wasn't measured.

// How far a vessel's clock, which is GPS time, may be ahead of the clock that timed the hearing.
const clock_allowance = 5s

type Bits { sextets: List<u8>, size: Int } where size <= 6 * sextets.size
type Width = Int where 1 <= it <= 30

fn unpack(sentence: nmea.Sentence) -> Bits fails Unread {
  var sextets = List<u8>()
  for character in sentence.payload {
    match character {
      '0'..='W' => sextets.push(character - '0')
      '`'..='w' => sextets.push(character - '`' + 40)
      else => fail :malformed
    }
  }

  size = 6 * sextets.size - sentence.fill_bits
  Bits { sextets, size }
}

fn Bits.unsigned(self, start: Size, width: Width) -> u32 {
  require start + width <= @size

  var value = u32(0)
  for at in start..start + width {
    bit = (@sextets[at / 6] >> (5 - at % 6)) & 1
    value = (value <<% 1) | u32(bit)
  }

  value
}

// In two's complement.
fn Bits.signed(self, start: Size, width: Width) -> Int {
  require start + width <= @size

  value = Int(@unsigned(start, width))
  if @unsigned(start, 1) == 1 { value - (1 << width) } else { value }
}

// A report gives only the second of the minute in which it was made, and the rest comes from when
// it was heard. So receivers that hear it a little apart still agree on its time.
fn broadcast_time(heard_at: Moment, second: Int) -> Moment {
  if second == second_not_given { return heard_at.round_down(1s) }
  offset = 1s * second
  (heard_at + clock_allowance - offset).round_down(1m) + offset
}

// Reads one line from a receiver, which reached this server at `received_at`.
pub fn read(line: [u8], received_at: Moment) -> Report fails Unread {
  claim if succeeds { nmea.ends_with_sound_sentence(line) }

  sentence = nmea.parse(line)
  bits = unpack(sentence)
  if bits.size < 6 { fail :malformed }
  layout = layout_of(bits.unsigned(0, 6)) else fail :other_message
  if bits.size < layout.size { fail :malformed }
  mmsi = Mmsi.of(bits.unsigned(8, 30)) else fail :malformed

  // A value that isn't available is sent as one that's out of range.
  latitude = Latitude.of(bits.signed(layout.latitude, 27)) else fail :no_fix
  longitude = Longitude.of(bits.signed(layout.longitude, 28)) else fail :no_fix
  speed = Speed.of(bits.unsigned(layout.speed, 10)) else fail :no_fix
  second = bits.unsigned(layout.second, 6)
  if second > second_not_given { fail :no_fix }

  // A tag from the future means that the receiver's clock is fast. Believing it would make the
  // vessel's next reports look out of date.
  heard_at = min(sentence.tagged_at else received_at, received_at)
  at = broadcast_time(heard_at, second)
  fingerprint = sha256.sha256(sentence.payload).be64(0) else panic("a hash has 32 bytes")
  position = Position { latitude, longitude }
  Report {
    mmsi,
    fix: Fix { at, position, speed },
    fingerprint,
    content: Content { position, speed, second },
    is_repeated: bits.unsigned(6, 2) > 0,
    heard_at,
    is_tagged: sentence.tagged_at is not none,
  }
}
