// Counts what became of each line that the receivers sent, since the server started.

pub type Fate =
  | counted
  | duplicate
  | late
  | not_in_fleet
  | no_fix
  | other_message
  | malformed
  | bad_checksum
  | unknown_sender  // This counts whole datagrams, which aren't read.
  | lost            // It couldn't be saved.
  | untagged        // It has no time tag, and the config requires one.

pub shared port Tally = Counts { add, count }

pub type Counts { by_fate: Map<Fate, Int> = Map() }

pub fn Counts.new() -> Counts { Counts {} }

pub fn Counts.add(edit self, fate: Fate) { @by_fate.increment(fate) }

pub fn Counts.count(self, fate: Fate) -> Int { @by_fate.get(fate) else 0 }
