// Reads a site from its JSON file, and words the reason if it's refused.
import json
import ./cost { max_ripples, max_wavelengths_tall }
import ./site { Site, kept_cables_fit }

pub fn parse(source: [u8]) -> Site {
  claim if succeeds { kept_cables_fit(result) }

  site = json.decode_strict<Site>(source, accepts_non_finite: false) catch e {
    fail clarified(e, source)
  }

  // Only the first fault is reported. The kept cables come before the ripples, which count them.
  check_stack_height(site) catch e { fail clarified(e, source) }
  check_kept_cables(site)
  check_ripples(site)
  site
}

fn check_stack_height(site: Site) {
  if not cost.is_too_tall_for_stretches(site) { return }
  at = site.neighborhoods.find_where(neighborhood => neighborhood.is_stretch()) else return
  reason: LogLine = "can't be checked for a stack over {max_wavelengths_tall} wavelengths tall"
  fail json.Error { path: "neighborhoods[{at}].stretch", reason }
}

fn check_kept_cables(site: Site) {
  claim succeeds == kept_cables_fit(site)

  entries = site.antenna.keep_m else return
  panels = site.panel_count()
  if entries.size != panels {
    fail error_at(
      "antenna.keep_m",
      "must have an entry for each of the {panels} panels, but has {entries.size}",
    )
  }

  for panel, entry in entries {
    length = entry else continue
    path: LogLine = "antenna.keep_m[{panel}]"
    if length < site.antenna.reach_m[panel] {
      fail error_at(path, "is shorter than the reach_m of panel {panel + 1}")
    }

    if length.units % site.cable.step_m.units != 0 {
      fail error_at(path, "must be a whole number of cutting steps (cable.step_m)")
    }
  }
}

fn check_ripples(site: Site) {
  if not cost.has_too_many_ripples(site) { return }
  fail error_at(
    "channel.width_mhz",
    "is too costly to check with these cables, dividers and spacing, whose delays span over {max_ripples} cycles of it",
  )
}

// Without a logged path, the message would have "*" in place of the field.
fn error_at(path: LogLine, reason: LogLine) -> json.Error {
  json.Error { path: "{path}", reason }.with_logged_path(path)
}

// An error in a neighborhood gets the name of its stretch, or the field that its point lacks.
fn clarified(error: json.Error, source: [u8]) -> json.Error {
  document = json.parse(source) catch _ { return error }
  entries = document.at("neighborhoods").items() catch _ { return error }
  for at, entry in entries.list() {
    if not error.path.starts_with("neighborhoods[{at}]") { continue }
    if entry.get("stretch") is not none {
      name = entry.at("name").as_text() else return error
      return json.Error { ..error, reason: "{error.reason} (in the stretch {name})" }
    }

    if error.path == "neighborhoods[{at}]" and entry.get("name") is not none {
      for field in ["distance_m", "height_m"] {
        _ = entry.at(field).float() catch e { return e }
      }
    }
  }

  error
}
