// These tests run the real main on a simulated machine.
import json
import random
import server/scenarios { CommandResult, run_command }
import ./audit
import ./cost { ripples }
import ./model { table_rows }
import ./samples {
  extreme_site, extreme_site_with_stretches, neighborhood_at, random_site,
  random_site_with_stretches, ridge, ridge_json, ridge_json_keeping, ridge_keeping,
  with_kept_cables,
}
import ./site { Site }

const case_files = embed "../test/cases/"

fn case_file(name: Str) -> Text {
  (_, contents) = case_files.first_where(file => file.0 == name) else panic("no such case")
  contents.utf8_lossy()
}

fn with_tool(scene: fn()) {
  scenarios.run(main, autostart: false, files: [("ridge.json", ridge_json)], scene)
}

fn refusal(message: Str) -> CommandResult {
  CommandResult { exit_code: 2, stderr: "nullfill: {message}\n" }
}

fn design_for(site_json: Str) -> CommandResult { run_command("- --starts 2", input: site_json) }

fn check_run(site: Site, run: CommandResult) {
  audit.check_report(site, run.stdout)
  audit.check_pattern(site, run.stdout)
  expect run.exit_code == if run.stdout.contains("meets every target") { 0 } else { 1 }
  expect run.stderr == ""
}

// The site is in test/cases/NAME.json, and the report that it has to get is in NAME.txt.
data OwnerCase { name: Text, exit_code: u8, options: Text = "" }

const owner_cases: List<OwnerCase> = [
  // Points
  OwnerCase { name: "above_antenna", exit_code: 0 },
  OwnerCase { name: "no_neighborhoods", exit_code: 0, options: "--full-pattern" },

  // Stretches
  OwnerCase { name: "null", exit_code: 0 },
  OwnerCase { name: "null_unfilled", exit_code: 1 },
  OwnerCase { name: "mixed", exit_code: 0 },
  OwnerCase { name: "notch", exit_code: 1 },
  OwnerCase { name: "hillside", exit_code: 1 },

  // Kept cables. Where all of them are kept, the options make no difference.
  OwnerCase { name: "keep_none", exit_code: 0 },
  OwnerCase { name: "keep_top", exit_code: 0 },
  OwnerCase { name: "keep_long", exit_code: 0 },
  OwnerCase { name: "keep_middle", exit_code: 0 },
  OwnerCase { name: "keep_all", exit_code: 1 },
  OwnerCase { name: "five_kept", exit_code: 0 },
  OwnerCase { name: "five_kept", exit_code: 0, options: "--starts 1 --seed 2" },
  OwnerCase { name: "out_of_stock", exit_code: 1, options: "--starts 1 --seed 9" },

  // Dips inside the channel
  OwnerCase { name: "long_pair", exit_code: 0 },
  OwnerCase { name: "horizon_dip", exit_code: 1 },
  OwnerCase { name: "point_dip", exit_code: 1 },
  OwnerCase { name: "covered_dip", exit_code: 0 },
  OwnerCase { name: "stretch_dip", exit_code: 1 },

  // A delay that's left out is mentioned, and one of 0 isn't.
  OwnerCase { name: "no_delay", exit_code: 0 },
  OwnerCase { name: "zero_delay", exit_code: 0 },
]

test "each of the owner's sites gets the owner's report" with scenarios {
  set_time_limit(120s)
  case = each(owner_cases)
  with_tool(() => {
    expect run_command("- {case.options}", input: case_file("{case.name}.json"))
      == CommandResult { exit_code: case.exit_code, stdout: case_file("{case.name}.txt") }
  })
}

test "the example gets the same design each time, and it's a good one" with scenarios {
  with_tool(() => {
    run = design_for(ridge_json)
    expect run == CommandResult { exit_code: 0, stdout: case_file("ridge.txt") }
    check_run(ridge(), run)
  })
}

test "with only nulls in keep_m, the example gets what it gets without it" with scenarios {
  with_tool(() => {
    expect design_for(ridge_json_keeping("[null, null, null, null, null, null, null, null]")).stdout
      == case_file("ridge.txt")
  })
}

test "a neighborhood is added to the example by recutting just two cables" with scenarios {
  set_time_limit(120s)
  var site = ridge_keeping("[5.51, 5.01, 3.17, 2.73, 2.28, 3.68, null, null]")
  site.neighborhoods.push(neighborhood_at("New Estate", [(2490.0, 10.0)]))
  with_tool(() => {
    run = run_command("- --starts 16", json.encode(site))
    check_run(site, run)
    expect run.exit_code == 0
  })
}

test "beside four long cables that are kept, the example's new ones are as long" with scenarios {
  set_time_limit(120s)
  var site = ridge_keeping("[93, 93, 93, 93, null, null, null, null]")
  site.cable.loss_db_per_100m = 0.5
  with_tool(() => {
    run = run_command("- --starts 8", json.encode(site))
    expect table_rows(run.stdout, "CABLES").all(row => model.number(row[2]).is_near(93.0, 3.0))
    expect run.exit_code == 0
    check_run(site, run)
  })
}

test "the exit code says whether the design meets every target" with scenarios {
  with_tool(() => {
    expect run_command("ridge.json --starts 2").exit_code == 0
    expect design_for(ridge_json.replace("102", "140")).exit_code == 1
    expect design_for(ridge_json.replace(`"max_loss_db": 1.5`, `"max_loss_db": 0.1`)).exit_code == 1
  })
}

test "all that the command prints is true of the design that it prints" (seed: u16) with scenarios {
  set_time_limit(120s)
  site = random_site(seed)
  with_tool(() => check_run(site, run_command("- --starts 1 --seed {seed}", json.encode(site))))
}

test "all that the command prints about stretches is true" (seed: u16) with scenarios {
  set_time_limit(120s)
  site = random_site_with_stretches(seed)
  with_tool(() => check_run(site, run_command("- --starts 1 --seed {seed}", json.encode(site))))
}

test "all that the command prints is true when cables are kept" (seed: u16) with scenarios {
  set_time_limit(120s)
  plain = if seed % 4 == 0 { random_site_with_stretches(seed) } else { random_site(seed) }
  site = with_kept_cables(plain, seed)
  with_tool(() => check_run(site, run_command("- --starts 1 --seed {seed}", json.encode(site))))
}

test "the example's full pattern is true at every angle" with scenarios {
  with_tool(() => {
    run = run_command("ridge.json --starts 1 --full-pattern")
    check_run(ridge(), run)
    expect table_rows(run.stdout, "VERTICAL").size == 361
  })
}

// Each kind of divider in the file gets its delay, or a delay of 0, or none.
test "the summary names just the missing delays that the design depends on" (seed: u16)
    with scenarios {
  set_time_limit(120s)
  var site = random_site(seed), rng = random.stream(seed, 5)
  site.antenna.reach_m = List.filled(rng.between(2, 7), 3)
  for edit divider in site.dividers {
    if rng.chance(0.7) {
      divider.delay_ns = if rng.chance(0.3) { 0.0 } else { none }
    }
  }

  with_tool(() => {
    report = run_command("- --starts 1 --seed {seed}", json.encode(site)).stdout
    inner = table_rows(report, "DIVIDERS").filter(row => row[2] != "transmitter").map(row => row[1])
    names = site.dividers
      .filter(kind => kind.delay_ns is none and inner.has(kind.name))
      .map(kind => "{kind.name}")
    note = if names.is_empty() {
      ""
    } else {
      "No delay_ns given, so taken as 0: {names.join(", ")}"
    }

    expect report.split_text("\n\n")[0].lines()[3..].join("\n") == note
  })
}

test "an extreme site gets a design that can be built" (seed: u16) with scenarios {
  set_time_limit(120s)
  check_extreme(extreme_site(seed))
}

test "an extreme site with stretches gets a design that can be built" (seed: u16) with scenarios {
  set_time_limit(480s)  // A few of these sites are very slow in an unoptimized build.
  check_extreme(extreme_site_with_stretches(seed))
}

test "an extreme site with kept cables gets a design that can be built" (seed: u16) with scenarios {
  set_time_limit(120s)
  check_extreme(with_kept_cables(extreme_site(seed), seed))
}

// A site that's refused as too costly gets a narrower channel. test/ripples.sh tries the limit.
fn check_extreme(drawn: Site) {
  var site = copy drawn
  if ripples(drawn) > 1000.0 { site.channel.width_mhz *= 10.0 / ripples(drawn) }
  with_tool(() => {
    if ripples(drawn) > 1000.0 {
      expect run_command("-", json.encode(drawn)).stderr.contains("too costly to check")
    }

    run = run_command("- --starts 1", json.encode(site))
    expect run.exit_code == if run.stdout.contains("meets every target") { 0 } else { 1 }
    expect run.stderr == "" and not run.stdout.contains("NaN")
    expect model.build(site, run.stdout).size == site.panel_count()
  })
}

test "bad input is refused, with the place and the reason" with scenarios {
  with_tool(() => {
    expect run_command("x") == refusal(`"x": no such file or folder`)
    expect run_command("-", input: ridge_json.replace("0.88", "88"))
      == refusal(`"cable.velocity_factor": must be 0.01 to 1`)
  })
}

test "a bad stretch is refused, and named" with scenarios {
  (fields, message) = each(
    (
      `"distance_m": 1550, "stretch": [[1200, 10], [2000, 10]]`,
      `"neighborhoods[1]": must have distance_m and height_m, or else a stretch and neither of those`,
    ),
    (`"stretch": [[1200, 10]]`, `"neighborhoods[1].stretch": must list at least two pairs`),
    (
      `"stretch": [[0, 10], [2000, 10]]`,
      `"neighborhoods[1].stretch[0][0]": must be 0.000001 to 1000000`,
    ),
  )
  with_tool(() => {
    expect design_for(ridge_json.replace(`"distance_m": 1550, "height_m": 12`, fields))
      == refusal(message + ` (in the stretch "Old Town")`)
  })
}

test "a keep_m that can't be used is refused, with the reason" with scenarios {
  (keep_m, message) = each(
    ("[3.7]", `"antenna.keep_m": must have an entry for each of the 2 panels, but has 1`),
    ("[true, null]", `"antenna.keep_m[0]": must be a number`),
    ("[3.4, null]", `"antenna.keep_m[0]": is shorter than the reach_m of panel 1`),
    ("[3.72, null]", `"antenna.keep_m[0]": must be a whole number of cutting steps (cable.step_m)`),
    ("[null, 3.72]", `"antenna.keep_m[1]": must be a whole number of cutting steps (cable.step_m)`),
  )
  with_tool(() => {
    expect design_for(case_file("keep_top.json").replace("[3.7, null]", keep_m)) == refusal(message)
  })
}

test "a misspelled field is refused, with the name that may have been meant" with scenarios {
  with_tool(() => {
    expect design_for(case_file("above_antenna.json").replace("delay_ns", "delay")) == refusal(
      `"dividers[0]": line 5: the name at column 71 isn't allowed here. Did you mean delay_ns?`
    )
  })
}

test "a channel that's too costly to check is refused" with scenarios {
  wide = case_file("keep_top.json").replace(`"width_mhz": 6`, `"width_mhz": 27`)
  with_tool(() => {
    expect design_for(wide.replace("[3.7, null]", "[10000, null]")) == refusal(
      `"channel.width_mhz": is too costly to check with these cables, dividers and spacing, whose delays span over 1000 cycles of it`
    )
  })
}

test "a stack that the stock can't feed is refused" with scenarios {
  with_tool(() => {
    expect design_for(ridge_json.replace(`"count": 2`, `"count": 0`))
      == refusal("the dividers in stock can't be joined to give exactly 8 outputs")
    expect design_for(case_file("above_antenna.json").replace("2.05]", "2.05, 3.45]"))
      == refusal("the dividers in stock can't be joined to give exactly 3 outputs")
  })
}

test "a search with no starts is refused" with scenarios {
  with_tool(() => {
    expect run_command("ridge.json --starts 0")
      == refusal("--starts must be at least 1 (see --help)")
  })
}
