import ./sketch { noon }
import ./transmitter { raw_sentence, sealed, tagged }

fn summary(line: Str) -> Text {
  Report { mmsi, fix, .. } = read(line, noon + 55s)
  latitude = geo.degrees(fix.position.latitude).to_fixed(6)
  longitude = geo.degrees(fix.position.longitude).to_fixed(6)
  "{mmsi} {latitude} {longitude} {fix.speed} {(fix.at - noon).seconds()}"
}

test "real broadcasts of types 1, 18 and 19 give their published values" {
  expect summary("!AIVDM,1,1,,B,177KQJ5000G?tO`K>RA1wUbN0TKH,0*5C")
    == "477553000 47.582833 -122.345833 0 15"
  expect summary("!AIVDM,1,1,,A,15RTgt0PAso;90TKcjM8h6g208CQ,0*4A")
    == "371798000 48.381633 -123.395383 123 33"
  expect summary("!AIVDM,1,1,,A,B52K>;h00Fc>jpUlNV@ikwpUoP06,0*4C")
    == "338087471 40.684540 -74.072132 1 49"
  expect summary("!AIVDM,1,1,,B,C5N3SRgPEnJGEBT>NhWAwwo862PaLELTBJ:V00000000S0D:R220,0*0B")
    == "367059850 29.543695 -88.810392 87 46"
}

test "what a vessel sends is read back, however late in the next 54 seconds it's heard" (
  mmsi: Mmsi,
  position: Position,
  speed: Speed,
  second: u8,
  delay: u8,
) {
  fix = Fix { at: noon + 1s * second, position, speed }
  report = read(transmitter.sentence(mmsi, fix), fix.at + 1s * (Int(delay) % 60 - 5))
  expect report.mmsi == mmsi and report.fix == fix
}

test "a report without a measured position or a speed is no fix" {
  expect read(raw_sentence(1, 1023, 0, 0, 0), noon) fails :no_fix
  expect read(raw_sentence(1, 0, 91 * 600_000, 0, 0), noon) fails :no_fix
  expect read(raw_sentence(1, 0, 0, 181 * 600_000, 0), noon) fails :no_fix
  expect read(raw_sentence(1, 0, 0, 0, each(61, 62, 63)), noon) fails :no_fix
}

test "a report without its second is timed by its hearing" {
  expect read(raw_sentence(1, 0, 0, 0, 60), noon + 7500ms).fix.at == noon + 7s
}

test "a receiver's tag dates a report, unless it's in the future" {
  line = raw_sentence(1, 0, 0, 0, 58)
  expect read(tagged(line, noon - 1h), noon).fix.at == noon - 1h - 2s
  expect read(tagged(line, noon + 1h), noon).fix.at == noon - 2s
}

test "the fingerprint depends on the broadcast, and not on who heard it" {
  payload = "177KQJ5000G?tO`K>RA1wUbN0TKH"
  first = read("!{sealed("AIVDM,1,1,,A,{payload},0")}", noon)
  second = read(tagged("!{sealed("BSVDM,1,1,7,B,{payload},0")}", noon), noon + 1m)
  expect first.fingerprint == second.fingerprint
  expect first.fingerprint != read(raw_sentence(1, 0, 0, 0, 0), noon).fingerprint
}

test "a payload that's short or has a stray character is malformed" {
  fields = each(
    ",0",
    "1,1",
    "177KQJ5000G?tO`K>RA1wUbN0TK,0",
    "177KQJ5000G?tO`K>RA1wUbN0TKH,1",
    "177KQJ5000G?tO`K>RA1wUbN0TKX,0",
    "C5N3SRgPEnJGEBT>NhWAwwo862Pa,0",
  )
  expect read("!{sealed("AIVDM,1,1,,A,{fields}")}", noon) fails :malformed
  expect read(raw_sentence(each(0, 1_000_000_000), 0, 0, 0, 0), noon) fails :malformed
}

test "a base station's report isn't a vessel's position" {
  expect read("!AIVDM,1,1,,A,403OviQuMGCqWrRO9>E6fE700@GO,0*4D", noon) fails :other_message
}
