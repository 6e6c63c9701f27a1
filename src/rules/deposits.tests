// What `deposit` takes, and what it refuses.
import codec
import sha256
import server/scenarios { CommandResult, check_concurrent, read_file, write_file }
import ../agency {
  contents, deposit_command, failure, full_command, other_contents, says, shared_06,
}
import ../main { with_agency }

test "a piece can be deposited again, but not changed" with scenarios {
  with_agency(() => {
    waiting = "waiting for rain, temperature"
    expect agency.deposit("wind", "06") == says("06", ["deposited wind", waiting])
    expect agency.deposit("wind", "06") == says("06", ["already has wind", waiting])

    command = deposit_command("wind", "06")
    write_file("jobs/wind-06-18", each("short", contents("WIND", "06")))
    expect agency.run(command) == failure(1, other_contents)
    expect read_file("{shared_06}/pieces/wind") == contents("wind", "06")
  })
}

test "a refused piece leaves nothing behind" with scenarios {
  with_agency(() => {
    expect agency.run(deposit_command("snow", "06"))
      == failure(1, "the edition has no piece of that name")
    expect agency.run(deposit_command("wind", "05"))
      == failure(1, "the policy has no run at that hour")
    expect agency.run(deposit_command("wind", "12")) == failure(1, "that run hasn't started yet")

    command = deposit_command("wind", "06")
    write_file("jobs/wind-06-18", "")
    expect agency.run(command) == failure(1, "the file is empty")
    expect agency.run("{command}x") == failure(3, "jobs/wind-06-18x: no such file or folder")
    expect agency.run(command.replace("T06Z", "")).exit_code == 2
    expect not agency.is_folder("shared/2027-01-07T18Z")
  })
}

test "a piece that takes several reads is copied, summed and compared whole" with scenarios {
  with_agency(() => {
    _ = agency.deposit("rain", "00")
    command = deposit_command("wind", "00")
    var large = List.filled_by(300_000, at => u8(at % 251))
    write_file("jobs/wind-00-18", large)
    expect agency.run(command).exit_code == 0
    expect agency.run(command) == CommandResult { stdout: says("00", ["already has wind"]) }

    folder = "public/2027-01-07T18Z/run-2027-01-07T00Z/r1"
    listed = read_file("{folder}/manifest.json") else panic("it's published")
    expect scenarios.read_file_bytes("{folder}/pieces/wind") == large
    expect listed.contains(`"bytes": 300000,`) and listed.contains(codec.hex(sha256.sha256(large)))

    large[299_999] = 255
    write_file("jobs/wind-00-18", large)
    expect agency.run(command).exit_code == 1
  })
}

test "a file that changes while its deposit waits for the lock isn't taken" with scenarios {
  with_agency(() => {
    _ = agency.deposit("rain", "06")
    command = full_command(deposit_command("wind", "06"))
    holder = agency.try_lock()
    expect scenarios.run_command("--wait 1s {command}").exit_code == 3

    waiting = scenarios.start_command(command)
    expect waiting.wait_for_exit(2s) is none
    write_file("jobs/wind-06-18", "half")
    _ = take holder
    expect waiting.wait_for_exit(2s) == 3
    expect read_file("{shared_06}/pieces/wind") is none
  })
}

test "if another file is renamed over it while a deposit waits, the original bytes are taken"
    with scenarios {
  with_agency(() => {
    holder = agency.try_lock()
    waiting = scenarios.start_command(full_command(deposit_command("wind", "06")))
    expect waiting.wait_for_exit(2s) is none
    write_file("jobs/newer", "other wind")
    agency.rename("jobs/newer", "jobs/wind-06-18")
    _ = take holder
    expect waiting.wait_for_exit(2s) == 0
    expect read_file("{shared_06}/pieces/wind") == contents("wind", "06")
  })
}

test "of two different files for one piece, just one is taken" with scenarios {
  with_agency(() => {
    command = full_command(deposit_command("wind", "06"))
    write_file("jobs/wind-06-18x", "other wind")
    check_concurrent(command, "{command}x")
  })
}

test "an edition whose first deposit was cut short isn't sealed until it's made again"
    with scenarios {
  with_agency(() => {
    _ = agency.deposit("wind", "06")
    agency.remove_tree("{shared_06}/pieces")
    if each(false, true) { scenarios.remove_file("{shared_06}/terms.json") }
    agency.set_clock("07:30")
    expect agency.run("seal") == CommandResult {}
    expect agency.run("status").exit_code == 0

    agency.publish_partial()
    expect agency.revision("06", 1) == "wind:06 rain:00 temperature:-"
  })
}
