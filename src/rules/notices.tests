// Readers get each notice once, and a notice in either folder counts.
import server/scenarios { CommandResult, read_file, write_file }
import ../agency { correct_command, says, shared_notices, withdraw_command }
import ../main { with_agency }

test "readers get each notice once, oldest first, even if nothing is published" with scenarios {
  with_agency(() => {
    _ = agency.deposit("rain", "00")
    _ = agency.correct("rain", "00", 1)
    expect agency.notices() is none

    _ = agency.output_of(correct_command("rain", "00").replace("rerun", `'"mm", not µm'`))
    for _ in 0..2 { _ = agency.withdraw("rain", "00") }
    for _ in 0..2 { _ = agency.correct("rain", "00", 3) }
    expected: List<Text> = [
      `00 rain 1 corrected: "mm", not µm`,
      "00 rain 2 withdrawn: faulty",
      "00 rain 2 corrected: rerun",
    ]

    expect agency.notices() == expected and agency.notices("12") is none

    path = "public/2027-01-07T18Z/notices.json"
    if each(false, true) { scenarios.remove_file(path) } else { write_file(path, "[") }
    expect agency.run("seal") == CommandResult {} and agency.notices() == expected
  })
}

test "damaged notices are reported, and never taken for none" with scenarios {
  with_agency(() => {
    for (piece, run) in [("rain", "00"), ("wind", "06")] { _ = agency.deposit(piece, run) }
    _ = agency.correct("rain", "00")
    path = "shared/2027-01-07T18Z/notices.json"
    write_file(path, each("", "[0]"))
    agency.set_clock("07:30")
    result = agency.run("seal")
    expect result.exit_code == 3 and result.stderr.starts_with("lastpiece: {path}: ")
    expect agency.revision_count() == 0
  })
}

test "notices that can't be posted don't hold up a withdrawal" with scenarios {
  with_agency(() => {
    agency.publish_both()
    path = "public/2027-01-07T18Z/notices.json"
    write_file("{path}/in-the-way", "")
    expect agency.run(withdraw_command("wind", "06")).exit_code == 3 and agency.latest() == "00 r1"

    agency.remove_tree(path)
    expect agency.run("seal") == CommandResult {}
    expect agency.notices() == ["06 wind 1 withdrawn: faulty"]
  })
}

test "a withdrawal outlasts the clearing out of the shared folder" with scenarios {
  with_agency(() => {
    agency.publish_both()
    _ = agency.withdraw("wind", "06")
    agency.remove_tree("shared/2027-01-07T18Z")
    _ = agency.deposit("temperature", "00")
    _ = agency.correct("temperature", "00")
    expect agency.latest() == "00 r3"
    expect agency.notices() == ["06 wind 1 withdrawn: faulty", "00 temperature 1 corrected: rerun"]
  })
}

test "a withdrawal outlasts the restoring of the shared notices" with scenarios {
  with_agency(() => {
    agency.publish_both()
    _ = agency.correct("rain", "00")
    backup = read_file(shared_notices) else panic("there's a notice")
    _ = agency.withdraw("wind", "06")
    write_file(shared_notices, backup)

    expect agency.output_of("status").contains("T06Z: suspended, waiting for wind")
    expect agency.run("seal") == CommandResult {} and agency.latest() == "00 r2"
    expect agency.notices() == ["00 rain 1 corrected: rerun", "06 wind 1 withdrawn: faulty"]
  })
}

test "an edition from an older build stays suspended, whatever shared folder is given or restored"
    with scenarios {
  with_agency(() => {
    agency.set_clock("20:00")
    agency.write_unversioned("06")
    write_file("empty/.keep", "")
    _ = agency.correct("rain", "06")
    backup = read_file(shared_notices) else panic("there's a notice")

    withdrawal = withdraw_command("wind", "06")
    result = scenarios.run_command("--shared empty --public public {withdrawal}")
    expect result.exit_code == 3 and result.stdout == ""

    _ = agency.output_of(withdrawal)
    write_file(shared_notices, backup)
    expect agency.output_of("status")
      == says("06", ["suspended, waiting for wind (deadline 2027-01-07T07:30:00Z)"])
  })
}
