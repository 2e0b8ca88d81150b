import ./transmitter { sealed }

const sample = "!AIVDM,1,1,,B,177KQJ5000G?tO`K>RA1wUbN0TKH,0*5C"

fn tagged(tags: Str) -> Text { "\\{sealed(tags)}\\{sample}" }

test "a sentence gives its payload" {
  sentence = parse(sample)
  expect sentence.payload == "177KQJ5000G?tO`K>RA1wUbN0TKH"
  expect sentence.fill_bits == 0 and sentence.tagged_at is none
  expect parse("!{sealed("BSVDM,1,1,,,abc,2")}").fill_bits == 2
}

test "a tag block gives the time, in seconds or milliseconds" {
  expect parse(tagged("s:kadikoy,c:1803891600")).tagged_at == Moment.from_seconds(1_803_891_600)
  expect parse(tagged("c:1803891600250")).tagged_at == Moment.from_ms(1_803_891_600_250)
  expect parse(tagged("s:kadikoy")).tagged_at is none
  expect parse(tagged(each("c:soon", "c:", "c:-5", "c:999999999999999999"))) fails :malformed
}

test "a wrong or missing checksum is refused" {
  expect parse(sample.replace("*5C", each("*5D", "*5", "*", "", "*+C", "*5C0"))) fails :bad_checksum
  expect parse("\\c:1803891600*00\\{sample}") fails :bad_checksum
  expect parse("\\c:1803891600\\{sample}") fails :bad_checksum
}

test "no change to one byte gets through, apart from the case of a checksum's digit" {
  line = tagged("s:a,c:1803891600")
  for at in 0..line.size {
    for value in 0..256 {
      var damaged = copy line.bytes
      damaged[at] = u8(value)
      is_in_checksum = line.bytes[..at].last_items(2).has('*')
      if damaged == line.bytes or (is_in_checksum and damaged.equals_no_case_ascii(line)) {
        continue
      }

      expect parse(damaged) fails _
    }
  }
}

test "other sentences and broken fields are told apart" {
  other = each("AIVDO,1,1,,A,1,0", "AIVDM,2,1,3,A,55P5TL01,0", "AIALR,1")
  expect parse("!{sealed(other)}") fails :other_message
  expect parse("${sealed("GPGGA,1")}") fails :other_message

  broken = each("AIVDM,1,1,,A,1", "AIVDM,1,2,,A,1,0", "AIVDM,1,1,,A,1,6", "AIVDM,1,1,,A,1,")
  expect parse("!{sealed(broken)}") fails :malformed
  expect parse(each("", "hello", "\\c:1")) fails :malformed
}
