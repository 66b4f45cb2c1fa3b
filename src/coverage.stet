// Judges a feed against the site's targets.
import ./band { Band, frequencies_mhz }
import ./levels { Levels, least_of_three }
import ./probe { Probe }
import ./site { Neighborhood, Place, Site }
import ./survey
import ./wave { Ray }

pub data Coverage {
  neighborhoods: List<Reception>,  // in the site's order
  horizon: Levels,                 // above a perfect feed's
}

// How one neighborhood fares.
pub data Reception {
  margins: Levels,      // above its target
  weakness: Weakness?,  // none for a point
}

pub data Weakness { weakest: Place, short_percent: Int }

pub fn Coverage.of(site: Site, drives: [Ray]) -> Coverage {
  // No neighborhood is left out, or given another's margins.
  claim result.neighborhoods.size == site.neighborhoods.size
  claim every at, neighborhood in site.neighborhoods {
    identical(result.neighborhoods[at], Reception.of(site, neighborhood, drives))
  }

  // The losses are this same feed's, each at its own frequency, and the worst in the whole channel.
  claim every at, level in Probe.horizon(site).receive(drives).levels_db() {
    identical(result.losses_db()[at], -level)
  }

  claim identical(
    result.worst_loss_db(),
    -Probe.horizon(site).weakest(site, drives).trough.level_db(),
  )

  Coverage {
    neighborhoods: site.neighborhoods.map(neighborhood => Reception.of(site, neighborhood, drives)),
    horizon: levels_at(site, Probe.horizon(site), drives),
  }
}

fn Reception.of(site: Site, neighborhood: Neighborhood, drives: [Ray]) -> Reception {
  claim identical(result.margins.db, margins_of(site, neighborhood, drives))

  // The worst margin is never from just some of the channel, or some of a stretch.
  claim if neighborhood.places.size == 1 {
    identical(
      result.margins.worst_db,
      Probe.at(site, neighborhood, neighborhood.places[0]).weakest(site, drives).trough.level_db(),
    )
  } else {
    identical(
      result.margins.worst_db,
      survey.weakest(site, neighborhood, drives, Band.whole(site.channel)).margin_db(),
    )
  }

  // Each stretch has a weakest place, and none of it is short just when it's covered.
  claim if result.weakness is some(weakness) {
    neighborhood.places.size > 1
      and 0 <= weakness.short_percent <= 100
      and (weakness.short_percent == 0) == result.is_covered()
  } else {
    neighborhood.places.size == 1
  }

  if not neighborhood.is_stretch() {
    probe = Probe.at(site, neighborhood, neighborhood.places[0])
    return Reception { margins: levels_at(site, probe, drives), weakness: none }
  }

  weakest = survey.weakest(site, neighborhood, drives, Band.whole(site.channel))
  margins = Levels {
    db: margins_of(site, neighborhood, drives),
    worst_db: weakest.margin_db(),
    worst_mhz: weakest.mhz,
  }

  short_percent = if margins.reach(0.0) {
    0
  } else {
    percent_up(survey.short_part(site, neighborhood, drives))
  }

  Reception { margins, weakness: Weakness { weakest: weakest.place, short_percent } }
}

fn levels_at(site: Site, probe: Probe, drives: [Ray]) -> Levels {
  trough = probe.weakest(site, drives).trough
  Levels {
    db: probe.receive(drives).levels_db(),
    worst_db: trough.level_db(),
    worst_mhz: trough.mhz,
  }
}

// At the three frequencies.
pub fn margins_of(site: Site, neighborhood: Neighborhood, drives: [Ray]) -> [F64; 3] {
  claim if neighborhood.places.size == 1 {
    identical(
      result,
      Probe.at(site, neighborhood, neighborhood.places[0]).receive(drives).levels_db(),
    )
  }

  // A stretch is never judged by just some of its places.
  claim if neighborhood.places.size > 1 {
    every at, mhz in frequencies_mhz(site.channel) {
      identical(result[at], survey.weakest(site, neighborhood, drives, Band.only(mhz)).margin_db())
    }
  }

  if not neighborhood.is_stretch() {
    return Probe.at(site, neighborhood, neighborhood.places[0]).receive(drives).levels_db()
  }

  [low, center, high] = frequencies_mhz(site.channel)
  [
    survey.weakest(site, neighborhood, drives, Band.only(low)).margin_db(),
    survey.weakest(site, neighborhood, drives, Band.only(center)).margin_db(),
    survey.weakest(site, neighborhood, drives, Band.only(high)).margin_db(),
  ]
}

// The short part may be too narrow to measure, and still counts. A stretch with no length is all
// short.
fn percent_up(short_part: F64?) -> Int {
  part = short_part else return 100
  max((100.0 * part).ceil().to_int(0, 100) else panic("a part is from 0 to 1"), 1)
}

pub fn Reception.is_covered(self) -> Bool {
  claim result
    == (@margins.worst_db >= 0.0
      and @margins.db[0] >= 0.0
      and @margins.db[1] >= 0.0
      and @margins.db[2] >= 0.0)

  @margins.reach(0.0)
}

pub fn Reception.has_dip(self) -> Bool {
  // If the three margins don't show why a neighborhood isn't covered, its dip does.
  claim @is_covered() or result or any margin in @margins.db { not (margin >= 0.0) }

  @margins.has_dip(0.0)
}

pub fn Coverage.covered_count(self) -> Int {
  claim result == @neighborhoods.count(one => {
    margins = one.margins
    margins.worst_db >= 0.0
      and margins.db[0] >= 0.0
      and margins.db[1] >= 0.0
      and margins.db[2] >= 0.0
  })

  @neighborhoods.count(one => one.is_covered())
}

// At the horizon, at the three frequencies.
pub fn Coverage.losses_db(self) -> [F64; 3] {
  [low, center, high] = @horizon.db
  [-low, -center, -high]
}

pub fn Coverage.greatest_of_three_losses_db(self) -> F64 {
  claim any loss in @losses_db() { identical(loss, result) }
  claim every loss in @losses_db() { not (loss > result) }

  -least_of_three(@horizon.db)
}

// At the horizon, anywhere in the channel.
pub fn Coverage.worst_loss_db(self) -> F64 { -@horizon.worst_db }

pub fn Coverage.keeps_horizon(self, site: Site) -> Bool {
  claim result
    == (@worst_loss_db() <= site.horizon.max_loss_db
      and every loss in @losses_db() { loss <= site.horizon.max_loss_db })

  @horizon.reach(-site.horizon.max_loss_db)
}

pub fn Coverage.has_horizon_dip(self, site: Site) -> Bool {
  // If the three losses don't show why the horizon is over its limit, its dip does.
  claim @keeps_horizon(site)
    or result
    or any loss in @losses_db() { not (loss <= site.horizon.max_loss_db) }

  @horizon.has_dip(-site.horizon.max_loss_db)
}

pub fn Coverage.is_good(self, site: Site) -> Bool {
  // A good design leaves nobody short at any frequency, nearby or at the horizon.
  claim result
    == ((every one in @neighborhoods {
      one.margins.worst_db >= 0.0 and every margin in one.margins.db { margin >= 0.0 }
    })
      and @worst_loss_db() <= site.horizon.max_loss_db
      and (every loss in @losses_db() { loss <= site.horizon.max_loss_db }))

  @neighborhoods.all(one => one.is_covered()) and @keeps_horizon(site)
}
