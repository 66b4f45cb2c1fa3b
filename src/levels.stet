// How strong the signal is across the channel, at one neighborhood or at the horizon.

// A level that's this much lower inside the channel than at all three frequencies is a dip.
const dip_db = 0.01

// At the channel's lower edge, center and upper edge, and at the worst frequency from edge to edge.
// Higher is always better, so a loss is a negative level.
pub data Levels { db: [F64; 3], worst_db: F64, worst_mhz: F64 }

// The three levels are printed, so each has to pass too, even if it differs only by rounding.
pub fn Levels.reach(self, needed_db: F64) -> Bool {
  claim result == (@worst_db >= needed_db and every level in @db { level >= needed_db })

  @worst_db >= needed_db and @db.all(level => level >= needed_db)
}

pub fn Levels.has_dip(self, needed_db: F64) -> Bool {
  @worst_db < least_of_three(@db) - dip_db
    or (@db.all(level => level >= needed_db) and not @reach(needed_db))
}

pub fn least_of_three(levels_db: [F64; 3]) -> F64 {
  claim any level in levels_db { identical(level, result) }
  claim every level in levels_db { not (level < result) }

  levels_db.min() else panic("there are three frequencies")
}
