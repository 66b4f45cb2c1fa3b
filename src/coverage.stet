// Judges a feed against the site's targets.
import ./band { Band, frequencies_mhz }
import ./probe { Probe }
import ./site { Neighborhood, Place, Site }
import ./survey
import ./wave { Ray }

// A figure that's this much worse inside the channel than at all three frequencies is a dip.
const dip_db = 0.01

// A margin or a loss at the channel's lower edge, center and upper edge, and at its worst anywhere
// from edge to edge.
pub data Figures { db: [F64; 3], worst_db: F64, worst_mhz: F64 }

pub data Coverage {
  margins: List<Figures>,  // above each neighborhood's target
  horizon_loss: Figures,
  weaknesses: List<Weakness?> = [],  // of each neighborhood that's a stretch
}

pub data Weakness { weakest: Place, short_percent: Int }

pub fn Coverage.of(site: Site, drives: [Ray]) -> Coverage {
  // No neighborhood is left out, or given another's margins.
  claim result.margins.size == site.neighborhoods.size
  claim every at, neighborhood in site.neighborhoods {
    identical(result.margins[at], figures_of(site, neighborhood, drives))
  }

  // Each stretch has a weakest place, and none of it is short just when it's covered.
  claim result.weaknesses.size == site.neighborhoods.size
  claim every at, neighborhood in site.neighborhoods {
    if result.weaknesses[at] is some(weakness) {
      neighborhood.places.size > 1
        and 0 <= weakness.short_percent <= 100
        and (weakness.short_percent == 0) == is_covered(result.margins[at])
    } else {
      neighborhood.places.size == 1
    }
  }

  // The losses are this same feed's, each at its own frequency, and the worst in the whole channel.
  claim every at, level in Probe.horizon(site).receive(drives).levels_db() {
    identical(result.horizon_loss.db[at], -level)
  }

  claim identical(
    result.horizon_loss.worst_db,
    -Probe.horizon(site).weakest(site, drives).trough.level_db(),
  )

  [low, center, high] = Probe.horizon(site).receive(drives).levels_db()
  trough = Probe.horizon(site).weakest(site, drives).trough
  horizon_loss = Figures {
    db: [-low, -center, -high],
    worst_db: -trough.level_db(),
    worst_mhz: trough.mhz,
  }

  margins = site.neighborhoods.map(neighborhood => figures_of(site, neighborhood, drives))
  weaknesses = List.filled_by(margins.size, at => {
    weakness_of(site, site.neighborhoods[at], drives, is_covered(margins[at]))
  })

  Coverage { margins, horizon_loss, weaknesses }
}

fn figures_of(site: Site, neighborhood: Neighborhood, drives: [Ray]) -> Figures {
  claim identical(result.db, margins_of(site, neighborhood, drives))

  // The worst margin is never from just some of the channel, or some of a stretch.
  claim if neighborhood.places.size == 1 {
    identical(
      result.worst_db,
      Probe.at(site, neighborhood, neighborhood.places[0]).weakest(site, drives).trough.level_db(),
    )
  } else {
    identical(
      result.worst_db,
      survey.weakest(site, neighborhood, drives, Band.whole(site.channel)).margin_db(),
    )
  }

  db = margins_of(site, neighborhood, drives)
  if neighborhood.is_stretch() {
    weakest = survey.weakest(site, neighborhood, drives, Band.whole(site.channel))
    return Figures { db, worst_db: weakest.margin_db(), worst_mhz: weakest.mhz }
  }

  trough = Probe.at(site, neighborhood, neighborhood.places[0]).weakest(site, drives).trough
  Figures { db, worst_db: trough.level_db(), worst_mhz: trough.mhz }
}

// At the three frequencies.
pub fn margins_of(site: Site, neighborhood: Neighborhood, drives: [Ray]) -> [F64; 3] {
  claim if neighborhood.places.size == 1 {
    identical(
      result,
      Probe.at(site, neighborhood, neighborhood.places[0]).receive(drives).levels_db(),
    )
  }

  // A stretch is never judged by just some of its places.
  claim if neighborhood.places.size > 1 {
    every at, mhz in frequencies_mhz(site.channel) {
      identical(result[at], survey.weakest(site, neighborhood, drives, Band.only(mhz)).margin_db())
    }
  }

  if not neighborhood.is_stretch() {
    return Probe.at(site, neighborhood, neighborhood.places[0]).receive(drives).levels_db()
  }

  [low, center, high] = frequencies_mhz(site.channel)
  [
    survey.weakest(site, neighborhood, drives, Band.only(low)).margin_db(),
    survey.weakest(site, neighborhood, drives, Band.only(center)).margin_db(),
    survey.weakest(site, neighborhood, drives, Band.only(high)).margin_db(),
  ]
}

fn weakness_of(site: Site, stretch: Neighborhood, drives: [Ray], covered: Bool) -> Weakness? {
  if not stretch.is_stretch() { return none }
  Weakness {
    weakest: survey.weakest(site, stretch, drives, Band.whole(site.channel)).place,
    short_percent: if covered { 0 } else { percent_up(survey.short_part(site, stretch, drives)) },
  }
}

// A dip may be too narrow to measure, and still counts. A stretch with no length is all short.
fn percent_up(short_part: F64?) -> Int {
  part = short_part else return 100
  max((100.0 * part).ceil().to_int(0, 100) else panic("a part is from 0 to 1"), 1)
}

// The three figures are printed, so each has to pass too, even if it differs only by rounding.
pub fn is_covered(margins: Figures) -> Bool {
  claim result
    == (margins.worst_db >= 0.0
      and margins.db[0] >= 0.0
      and margins.db[1] >= 0.0
      and margins.db[2] >= 0.0)

  margins.worst_db >= 0.0 and margins.db.all(margin => margin >= 0.0)
}

pub fn has_dip(margins: Figures) -> Bool {
  // If the three margins don't show why a neighborhood isn't covered, its dip does.
  claim is_covered(margins) or result or any margin in margins.db { not (margin >= 0.0) }

  margins.worst_db < least_of_three(margins.db) - dip_db
    or (margins.db.all(margin => margin >= 0.0) and not is_covered(margins))
}

pub fn least_of_three(margins_db: [F64; 3]) -> F64 {
  claim any margin in margins_db { identical(margin, result) }
  claim every margin in margins_db { not (margin < result) }

  margins_db.min() else panic("there are three frequencies")
}

pub fn greatest_of_three(losses_db: [F64; 3]) -> F64 {
  claim any loss in losses_db { identical(loss, result) }
  claim every loss in losses_db { not (loss > result) }

  losses_db.max() else panic("there are three frequencies")
}

pub fn Coverage.covered_count(self) -> Int {
  claim result == @margins.count(
    one => one.worst_db >= 0.0 and one.db[0] >= 0.0 and one.db[1] >= 0.0 and one.db[2] >= 0.0
  )

  @margins.count(is_covered)
}

pub fn Coverage.keeps_horizon(self, site: Site) -> Bool {
  claim result
    == (@horizon_loss.worst_db <= site.horizon.max_loss_db
      and every loss in @horizon_loss.db { loss <= site.horizon.max_loss_db })

  limit_db = site.horizon.max_loss_db
  @horizon_loss.worst_db <= limit_db and @horizon_loss.db.all(loss => loss <= limit_db)
}

pub fn Coverage.has_horizon_dip(self, site: Site) -> Bool {
  // If the three losses don't show why the horizon is over its limit, its dip does.
  claim @keeps_horizon(site)
    or result
    or any loss in @horizon_loss.db { not (loss <= site.horizon.max_loss_db) }

  @horizon_loss.worst_db > greatest_of_three(@horizon_loss.db) + dip_db
    or (@horizon_loss.db.all(loss => loss <= site.horizon.max_loss_db) and not @keeps_horizon(site))
}

pub fn Coverage.is_good(self, site: Site) -> Bool {
  // A good design leaves nobody short at any frequency, nearby or at the horizon.
  claim result
    == ((every margins in @margins {
      margins.worst_db >= 0.0 and every margin in margins.db { margin >= 0.0 }
    })
      and @horizon_loss.worst_db <= site.horizon.max_loss_db
      and (every loss in @horizon_loss.db { loss <= site.horizon.max_loss_db }))

  @margins.all(is_covered) and @keeps_horizon(site)
}
