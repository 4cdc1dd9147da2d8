// These tests run the real main on a simulated machine.
import server/scenarios { CommandResult, run_command }

fn at_home(scene: fn()) { scenarios.run(main, autostart: false, scene) }

test "the text comes from the arguments or from standard input" with scenarios {
  at_home(() => {
    expect run_command("say Tea is ready. Come down.").stdout == "Tea is ready.\nCome down.\n"
    expect run_command("say", input: "It rains.").stdout == "It rains.\n"
    expect run_command("say", input: " \n")
      == CommandResult { exit_code: 2, stderr: "voice: there's nothing to say\n" }
  })
}
