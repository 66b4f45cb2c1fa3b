// Judges a feed against the site's targets.
import ./probe { Probe }
import ./site { Site }
import ./wave { Wave }

// Each array is for the channel's lower edge, center and upper edge.
pub data Coverage {
  margins_db: List<[F64; 3]>,  // above each neighborhood's target
  horizon_loss_db: [F64; 3],
}

pub fn Coverage.of(site: Site, drives: [Wave]) -> Coverage {
  // No neighborhood is left out.
  claim result.margins_db.size == site.neighborhoods.size

  [low, center, high] = Probe.horizon(site).receive(drives).levels_db()
  Coverage {
    margins_db: site.neighborhoods.map(place => Probe.at(site, place).receive(drives).levels_db()),
    horizon_loss_db: [-low, -center, -high],
  }
}

pub fn is_covered(margins_db: [F64; 3]) -> Bool {
  claim result == (margins_db[0] >= 0.0 and margins_db[1] >= 0.0 and margins_db[2] >= 0.0)

  margins_db.all(margin => margin >= 0.0)
}

pub fn Coverage.covered_count(self) -> Int { @margins_db.count(is_covered) }

pub fn Coverage.keeps_horizon(self, site: Site) -> Bool {
  @horizon_loss_db.all(loss => loss <= site.horizon.max_loss_db)
}

pub fn Coverage.is_good(self, site: Site) -> Bool {
  // A good design leaves nobody short at any frequency, nearby or at the horizon.
  claim result
    == ((every margins in @margins_db {
      every margin in margins { margin >= 0.0 }
    }) and (every loss in @horizon_loss_db { loss <= site.horizon.max_loss_db }))

  @margins_db.all(is_covered) and @keeps_horizon(site)
}
