// These tests run the real main on a simulated machine.
import server/scenarios { CommandResult, run_command }
import ./samples { ridge_json }

fn with_tool(scene: fn()) {
  scenarios.run(main, autostart: false, files: [("ridge.json", ridge_json)], scene)
}

fn refusal(message: Str) -> CommandResult {
  CommandResult { exit_code: 2, stderr: "nullfill: {message}\n" }
}

fn design_for(site_json: Str) -> CommandResult { run_command("- --starts 2", input: site_json) }

test "the exit code says whether the design meets every target" with scenarios {
  with_tool(() => {
    expect run_command("ridge.json --starts 2").exit_code == 0
    expect design_for(ridge_json.replace("102", "140")).exit_code == 1
    expect design_for(ridge_json.replace(`"max_loss_db": 1.5`, `"max_loss_db": 0.1`)).exit_code == 1
  })
}

test "a stack that the stock can't feed is refused" with scenarios {
  with_tool(() => {
    expect design_for(ridge_json.replace(`"count": 2`, `"count": 0`))
      == refusal("the dividers in stock can't be joined to give exactly 8 outputs")
  })
}

test "bad input is refused, with the place and the reason" with scenarios {
  with_tool(() => {
    expect run_command("x") == refusal(`"x": no such file or folder`)
    expect run_command("-", input: ridge_json.replace("0.88", "88"))
      == refusal(`"cable.velocity_factor": must be 0.01 to 1`)
  })
}
