// These tests run the real main on a simulated machine.
import server/scenarios { CommandResult, run_command, write_file }

fn with_tool(scene: fn()) { scenarios.run(main, autostart: false, scene) }

test "report prints a saved night" with scenarios {
  with_tool(() => {
    write_file(
      "night/ledger.json",
      `{"accounts":{"A":{"place":["s","h","1"],"state":"done","valid_ms":5400000}}}`,
    )

    expect run_command("report night") == CommandResult {
      stdout: """
        SERIAL  PLACE  VALID HOURS  INTERRUPTIONS  STATE
        A       s/h/1        1.500              0  done

        """,
    }
  })
}

test "report refuses a ledger that's missing or damaged" with scenarios {
  with_tool(() => {
    missing = run_command("report night")
    expect missing.exit_code == 1 and missing.stderr.contains("has no ledger")

    write_file("night/ledger.json", `{"accounts":`)
    damaged = run_command("report night")
    expect damaged.exit_code == 1 and damaged.stderr.contains("is damaged")
  })
}
