// These tests run the real main on a simulated machine. So do those in rules/, which has a file for
// each group of rules.
import server/scenarios { CommandResult, write_file }
import ./agency { deposit_command, failure, full_command, says, waive_command, withdraw_command }

pub fn with_agency(scene: fn()) {
  scenarios.run(main, autostart: false, () => {
    agency.set_up()
    scene()
  })
}

test "a closed output doesn't stop a publication" with scenarios {
  with_agency(() => {
    _ = agency.deposit("wind", "00")
    process = scenarios.start_command(full_command(deposit_command("rain", "00")))
    process.close_output()
    expect process.wait_for_exit(1m) == 141
    expect agency.latest() == "00 r1"
  })
}

test "status shows where each edition stands, and publishes nothing" with scenarios {
  with_agency(() => {
    expect agency.run("status") == CommandResult {}
    for piece in ["wind", "rain"] { _ = agency.deposit(piece, "00") }
    _ = agency.deposit("wind", "06")
    older = says("00", ["revision 1 (omitted temperature), latest"])
    waiting = "waiting for rain, temperature (deadline 2027-01-07T07:30:00Z)"
    expect agency.run("status") == CommandResult { stdout: says("06", [waiting]) + older }
    expect agency.run("status --for 2027-01-07T12Z") == CommandResult {}

    agency.set_clock("07:30")
    due = "revision 1 (borrowed rain; omitted temperature) is due"
    expect agency.run("status") == CommandResult { stdout: says("06", [due]) + older }
    expect agency.revision("06", 1) is none
  })
}

test "each command says what it did, from a forecast time's sealing to its retirement"
    with scenarios {
  with_agency(() => {
    agency.set_clock("20:00")
    agency.write_waiting("00", ["rain"])
    agency.write_waiting("06", ["wind"])
    agency.write_waiting("06", ["wind", "rain"], hour: "12")
    write_file("shared/2027-01-07T12Z/run-2027-01-07T06Z/receipt", "1\n")

    expect agency.output_of("seal")
      == says("06", ["published revision 1 (borrowed rain; omitted temperature)"])
    expect agency.deposit("wind", "06") == says("06", ["already has wind"])

    empty_deposit = deposit_command("rain", "06")
    write_file("jobs/rain-06-18", "")
    expect agency.run(empty_deposit) == failure(1, "the file is empty")
    expect agency.run(waive_command("wind", "00"))
      == failure(1, "that piece is required, so it can't be waived")
    result = agency.run(withdraw_command("wind", "06").replace("--reason faulty ", ""))
    expect result.exit_code == 2 and result.stdout == "" and result.stderr.contains("--reason")

    closed = "closed, since revision 1 was removed from the public folder"
    expect agency.deposit("temperature", "06", hour: "12")
      == says("06", ["deposited temperature", closed], hour: "12")
    expect agency.output_of("retire --for 2027-01-07T18Z") == "2027-01-07T18Z: retired\n"
    expect agency.remains() == []
    expect agency.output_of("status") == says("06", [closed], hour: "12")
  })
}
