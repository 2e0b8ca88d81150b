// The operator's vessels.
import json { Json }

// A vessel's radio identity, which is in each of its broadcasts.
pub type Mmsi = Int where 1 <= it <= 999_999_999

// The name of a vessel, a pier or a sailing. It's one word, since replies are split at spaces,
// and lists at commas.
pub type Name = Text where is_name(it), "must be one word of up to 64 bytes, with no comma"

fn is_name(text: Str) -> Bool {
  1 <= text.size <= 64
    and text != "-"
    and text.bytes.all(byte => byte > ' ' and byte != 127 and byte != ',')
}

pub data Vessel is Json { name: Name, mmsi: Mmsi, former_mmsis: List<Mmsi> = [] }

// Her current number, and then her former ones.
pub fn Vessel.mmsis(self) -> List<Mmsi> { [@mmsi] + @former_mmsis }

// Whether this is her number, or once was.
pub fn Vessel.goes_by(self, mmsi: Mmsi) -> Bool { @mmsi == mmsi or @former_mmsis.has(mmsi) }
