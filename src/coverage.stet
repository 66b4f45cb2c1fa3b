// Judges a feed against the site's targets.
import ./probe { Probe }
import ./site { Neighborhood, Place, Site }
import ./survey
import ./wave { Band, Ray, frequencies_mhz }

// Each array is for the channel's lower edge, center and upper edge.
pub data Coverage {
  margins_db: List<[F64; 3]>,  // above each neighborhood's target
  horizon_loss_db: [F64; 3],
  weaknesses: List<Weakness?> = [],  // of each neighborhood that's a stretch
}

pub data Weakness { weakest: Place, short_percent: Int }

pub fn Coverage.of(site: Site, drives: [Ray]) -> Coverage {
  // No neighborhood is left out, or given another's margins.
  claim result.margins_db.size == site.neighborhoods.size
  claim every at, neighborhood in site.neighborhoods {
    identical(result.margins_db[at], margins_of(site, neighborhood, drives))
  }

  // Each stretch has a weakest place, and none of it is short just when it's covered.
  claim result.weaknesses.size == site.neighborhoods.size
  claim every at, neighborhood in site.neighborhoods {
    if result.weaknesses[at] is some(weakness) {
      neighborhood.places.size > 1
        and 0 <= weakness.short_percent <= 100
        and (weakness.short_percent == 0) == is_covered(result.margins_db[at])
    } else {
      neighborhood.places.size == 1
    }
  }

  // The losses are this same feed's, each at its own frequency.
  claim every at, level in Probe.horizon(site).receive(drives).levels_db() {
    identical(result.horizon_loss_db[at], -level)
  }

  [low, center, high] = Probe.horizon(site).receive(drives).levels_db()
  margins_db = site.neighborhoods.map(neighborhood => margins_of(site, neighborhood, drives))
  weaknesses = List.filled_by(margins_db.size, at => {
    weakness_of(site, site.neighborhoods[at], drives, is_covered(margins_db[at]))
  })

  Coverage { margins_db, horizon_loss_db: [-low, -center, -high], weaknesses }
}

pub fn margins_of(site: Site, neighborhood: Neighborhood, drives: [Ray]) -> [F64; 3] {
  claim if neighborhood.places.size == 1 {
    identical(
      result,
      Probe.at(site, neighborhood, neighborhood.places[0]).receive(drives).levels_db(),
    )
  }

  // A stretch is never judged by just some of its places.
  claim if neighborhood.places.size > 1 {
    every at, mhz in frequencies_mhz(site.channel) {
      identical(result[at], survey.weakest(site, neighborhood, drives, Band.only(mhz)).margin_db)
    }
  }

  if not neighborhood.is_stretch() {
    return Probe.at(site, neighborhood, neighborhood.places[0]).receive(drives).levels_db()
  }

  [low, center, high] = frequencies_mhz(site.channel)
  [
    survey.weakest(site, neighborhood, drives, Band.only(low)).margin_db,
    survey.weakest(site, neighborhood, drives, Band.only(center)).margin_db,
    survey.weakest(site, neighborhood, drives, Band.only(high)).margin_db,
  ]
}

fn weakness_of(site: Site, stretch: Neighborhood, drives: [Ray], covered: Bool) -> Weakness? {
  if not stretch.is_stretch() { return none }
  Weakness {
    weakest: survey.weakest(site, stretch, drives, Band.whole(site.channel)).place,
    short_percent: if covered { 0 } else { percent_up(survey.short_part(site, stretch, drives)) },
  }
}

// A dip may be too narrow to measure, and still counts. A stretch with no length is all short.
fn percent_up(short_part: F64?) -> Int {
  part = short_part else return 100
  max((100.0 * part).ceil().to_int(0, 100) else panic("a part is from 0 to 1"), 1)
}

pub fn is_covered(margins_db: [F64; 3]) -> Bool {
  claim result == (margins_db[0] >= 0.0 and margins_db[1] >= 0.0 and margins_db[2] >= 0.0)

  margins_db.all(margin => margin >= 0.0)
}

pub fn worst_margin_db(margins_db: [F64; 3]) -> F64 {
  claim any margin in margins_db { identical(margin, result) }
  claim every margin in margins_db { not (margin < result) }

  margins_db.min() else panic("there are three frequencies")
}

pub fn Coverage.covered_count(self) -> Int {
  claim result == @margins_db.count(db => db[0] >= 0.0 and db[1] >= 0.0 and db[2] >= 0.0)

  @margins_db.count(is_covered)
}

pub fn Coverage.worst_horizon_loss_db(self) -> F64 {
  claim any loss in @horizon_loss_db { identical(loss, result) }
  claim every loss in @horizon_loss_db { not (loss > result) }

  @horizon_loss_db.max() else panic("there are three frequencies")
}

pub fn Coverage.keeps_horizon(self, site: Site) -> Bool {
  claim result == every loss in @horizon_loss_db { loss <= site.horizon.max_loss_db }

  @horizon_loss_db.all(loss => loss <= site.horizon.max_loss_db)
}

pub fn Coverage.is_good(self, site: Site) -> Bool {
  // A good design leaves nobody short at any frequency, nearby or at the horizon.
  claim result
    == ((every margins in @margins_db {
      every margin in margins { margin >= 0.0 }
    }) and (every loss in @horizon_loss_db { loss <= site.horizon.max_loss_db }))

  @margins_db.all(is_covered) and @keeps_horizon(site)
}
