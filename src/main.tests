// These tests run the real main on a simulated machine.
import json
import server/scenarios { CommandResult, run_command }
import ./audit
import ./model { table_rows }
import ./samples { extreme_site, random_site, ridge, ridge_json }

fn with_tool(scene: fn()) {
  scenarios.run(main, autostart: false, files: [("ridge.json", ridge_json)], scene)
}

fn refusal(message: Str) -> CommandResult {
  CommandResult { exit_code: 2, stderr: "nullfill: {message}\n" }
}

fn design_for(site_json: Str) -> CommandResult { run_command("- --starts 2", input: site_json) }

fn check_run(site: Site, run: CommandResult) {
  audit.check_report(site, run.stdout)
  audit.check_pattern(site, run.stdout)
  expect run.exit_code == if run.stdout.contains("meets every target") { 0 } else { 1 }
  expect run.stderr == ""
}

test "all that the command prints is true of the design that it prints" (seed: u16) with scenarios {
  set_time_limit(120s)
  site = random_site(seed)
  with_tool(() => check_run(site, run_command("- --starts 1 --seed {seed}", json.encode(site))))
}

test "so is the example's full pattern" with scenarios {
  with_tool(() => {
    run = run_command("ridge.json --starts 1 --full-pattern")
    check_run(ridge(), run)
    expect table_rows(run.stdout, "VERTICAL").size == 361
  })
}

test "the exit code says whether the design meets every target" with scenarios {
  with_tool(() => {
    expect run_command("ridge.json --starts 2").exit_code == 0
    expect design_for(ridge_json.replace("102", "140")).exit_code == 1
    expect design_for(ridge_json.replace(`"max_loss_db": 1.5`, `"max_loss_db": 0.1`)).exit_code == 1
  })
}

test "a stack that the stock can't feed is refused" with scenarios {
  with_tool(() => {
    expect design_for(ridge_json.replace(`"count": 2`, `"count": 0`))
      == refusal("the dividers in stock can't be joined to give exactly 8 outputs")
  })
}

test "bad input is refused, with the place and the reason" with scenarios {
  with_tool(() => {
    expect run_command("x") == refusal(`"x": no such file or folder`)
    expect run_command("-", input: ridge_json.replace("0.88", "88"))
      == refusal(`"cable.velocity_factor": must be 0.01 to 1`)
  })
}

test "any site that's accepted gets a design that can be built" (seed: u16) with scenarios {
  set_time_limit(120s)
  site = extreme_site(seed)
  with_tool(() => {
    run = run_command("- --starts 1", json.encode(site))
    expect run.exit_code == if run.stdout.contains("meets every target") { 0 } else { 1 }
    expect run.stderr == "" and not run.stdout.contains("NaN")
    expect model.build(site, run.stdout).size == site.panel_count()
  })
}
