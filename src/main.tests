// These tests run the real main on a simulated machine.
import server/scenarios { CommandResult, run_command }
import ./samples { ridge_json }

fn with_tool(scene: fn()) {
  scenarios.run(main, autostart: false, files: [("ridge.json", ridge_json)], scene)
}

fn refusal(message: Str) -> CommandResult {
  CommandResult { exit_code: 2, stderr: "nullfill: {message}\n" }
}

test "a site is read from a file" with scenarios {
  with_tool(() => {
    expect run_command("ridge.json") == CommandResult { stdout: "8 panels\n" }
  })
}

test "bad input is refused, with the place and the reason" with scenarios {
  with_tool(() => {
    expect run_command("x") == refusal(`"x": no such file or folder`)
    expect run_command("-", input: ridge_json.replace("0.88", "88"))
      == refusal(`"cable.velocity_factor": must be 0.01 to 1`)
  })
}
