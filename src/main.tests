// These tests run the real main on a simulated machine. So do those in rules/, which has a file for
// each group of rules.
import server/scenarios { CommandResult }
import ./agency { deposit_command, full_command, says }

pub fn with_agency(scene: fn()) {
  scenarios.run(main, autostart: false, () => {
    agency.set_up()
    scene()
  })
}

test "a closed output doesn't stop a publication" with scenarios {
  with_agency(() => {
    _ = agency.deposit("wind", "00")
    process = scenarios.start_command(full_command(deposit_command("rain", "00")))
    process.close_output()
    expect process.wait_for_exit(1m) == 141
    expect agency.latest() == "00 r1"
  })
}

test "status shows where each edition stands, and publishes nothing" with scenarios {
  with_agency(() => {
    expect agency.run("status") == CommandResult {}
    for piece in ["wind", "rain"] { _ = agency.deposit(piece, "00") }
    _ = agency.deposit("wind", "06")
    older = says("00", ["revision 1 (omitted temperature), latest"])
    waiting = "waiting for rain, temperature (deadline 2027-01-07T07:30:00Z)"
    expect agency.run("status") == CommandResult { stdout: says("06", [waiting]) + older }
    expect agency.run("status --for 2027-01-07T12Z") == CommandResult {}

    agency.set_clock("07:30")
    due = "revision 1 (borrowed rain; omitted temperature) is due"
    expect agency.run("status") == CommandResult { stdout: says("06", [due]) + older }
    expect agency.revision("06", 1) is none
  })
}
