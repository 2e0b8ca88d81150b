// Reads the text around an AIS payload, as in `\s:kadikoy,c:1803891600*5A\!AIVDM,1,1,,A,…,0*5C`.
// The part between backslashes is an optional tag block, which a receiver adds.
must not panic

// Why a line wasn't read as a position.
pub type Unread =
  | bad_checksum   // The checksum of the sentence or its tag block is wrong or missing.
  | malformed      // It doesn't follow the standard.
  | other_message  // It isn't a position report.
  | no_fix         // The vessel doesn't know its position or its speed.

// Only `parse` makes one, so no payload is unpacked unless its checksum was right.
pub type Sentence {
  pub readonly payload: List<u8>,  // Each character stands for six bits.
  pub readonly fill_bits: FillBits,
  pub readonly tagged_at: Moment?,  // When the receiver says that it heard this.
}

pub type FillBits = Int where 0 <= it <= 5

// Some receivers tag in milliseconds. As seconds, this would be over 3,000 years away.
const least_tag_in_ms = 100_000_000_000

spec fn xor_of(bytes: [u8]) -> u8 {
  last = bytes.last() else return 0
  xor_of(bytes[..bytes.size - 1]) ^ last
}

// The text ends with a star and two hex digits, which are the XOR of all the bytes before the star.
spec fn has_right_checksum(text: [u8]) -> Bool {
  text.size >= 3
    and text[text.size - 3] == '*'
    and text[text.size - 2].to_digit(16) is some(high)
    and text[text.size - 1].to_digit(16) is some(low)
    and 16 * high + low == xor_of(text[..text.size - 3])
}

pub spec fn ends_with_sound_sentence(line: [u8]) -> Bool {
  any start in 0..line.size { line[start] == '!' and has_right_checksum(line[start + 1..]) }
}

// Returns the text without its checksum, or none if that's wrong.
fn verified(text: [u8]) -> [u8]? {
  claim (result is not none) == has_right_checksum(text)
  claim if result is some(body) { body == text[..text.size - 3] }

  [.., '*', high, low] = text else return none
  body = text[..text.size - 3]
  var sum = u8(0)
  for at, byte in body {
    invariant sum == xor_of(body[..at])

    sum ^= byte
  }

  if 16 * (try high.to_digit(16)) + (try low.to_digit(16)) == sum { body } else { none }
}

pub fn parse(line: [u8]) -> Sentence fails Unread {
  // **Checksums.** A line isn't read unless its sentence's checksum is right.
  claim if succeeds { ends_with_sound_sentence(line) }

  var start = 0, tagged_at: Moment? = none
  if line.starts_with("\\") {
    tags_size = line[1..].find('\\') else fail :malformed
    tagged_at = time_in_tags(verified(line[1..1 + tags_size]) else fail :bad_checksum)
    start = tags_size + 2
  }

  if line.get(start) == '$' { fail :other_message }  // A receiver's own GPS or status.
  if line.get(start) != '!' { fail :malformed }
  body = verified(line[start + 1..]) else fail :bad_checksum
  parse_fields(body, tagged_at)
}

fn time_in_tags(tags: [u8]) -> Moment? fails Unread {
  for tag in tags.split(',') {
    digits = tag.strip_prefix("c:") else continue
    count = digits.parse_digits(10) else fail :malformed
    if count < least_tag_in_ms {
      return Moment.checked_from_seconds(count) else fail :malformed
    }

    return Moment.checked_from_ms(count) else fail :malformed
  }

  none
}

fn parse_fields(body: [u8], tagged_at: Moment?) -> Sentence fails Unread {
  fields = body.split(',').list()

  // The first two letters name the kind of station, such as AI for a ship or BS for a shore base.
  [[_, _, 'V', 'D', 'M'], ..] = fields[..] else fail :other_message
  [_, part_count, part, _sequence, _channel, payload, fill] = fields[..] else fail :malformed

  // A position report always fits in one sentence.
  if part_count != "1" { fail :other_message }
  if part != "1" { fail :malformed }
  fill_bits = FillBits.of(fill.parse_digits(10) else fail :malformed) else fail :malformed
  Sentence { payload, fill_bits, tagged_at }
}
