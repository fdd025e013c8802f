// The villages, in the order that the wind passes them. After the last comes the first again.
pub table Village | title: Str    | initial: Str {
  applegarth      | "Applegarth"  | "A"
  bellcombe       | "Bellcombe"   | "B"
  castle_crag     | "Castle Crag" | "C"
  dovecote        | "Dovecote"    | "D"
  evenstar        | "Evenstar"    | "E"
  four_sails      | "Four Sails"  | "F"
}

pub const village_count = 6

// Every day starts here.
pub const home = Village.applegarth

pub fn Village.downwind(self, hills: Int) -> Village {
  Village.all[(Int(self) + hills).floor_mod(village_count)]
}

pub fn Village.hills_to(self, other: Village) -> Int {
  claim 0 <= result < village_count and @downwind(result) == other

  (Int(other) - Int(self)).floor_mod(village_count)
}

expect Village.all.size == village_count
expect Village.evenstar.downwind(3) == :bellcombe
