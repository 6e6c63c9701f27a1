// An edition keeps the policy that its first piece arrived under.
import server/scenarios { read_file, write_file }
import ../agency { deposit_command, failure, full_command, says, shared_06 }
import ../main { with_agency }
import ../samples

test "an edition keeps the policy that its first piece arrived under" with scenarios {
  with_agency(() => {
    _ = agency.deposit("wind", "06")
    write_file("shared/policy.json", samples.policy_json.replace("rain", "snow"))
    _ = agency.deposit("rain", "06")
    _ = agency.deposit("snow", "00")
    expect agency.run(deposit_command("snow", "06")).exit_code == 1
  })
}

test "a deposit that fails doesn't tie its edition to the policy of the moment" with scenarios {
  with_agency(() => {
    _ = agency.deposit("rain", "00")
    holder = agency.try_lock()
    waiting = scenarios.start_command(full_command(deposit_command("wind", "06")))
    expect waiting.wait_for_exit(2s) is none
    write_file("jobs/wind-06-18", "half")
    _ = take holder
    expect waiting.wait_for_exit(2s) == 3

    write_file("shared/policy.json", samples.policy_json.replace(`"borrow"`, `"required"`))
    agency.set_clock("07:30")
    expect agency.deposit("wind", "06") == says("06", ["deposited wind", "waiting for rain"])
  })
}

test "however a first deposit ends, the policy is kept just if its piece was stored"
    with scenarios {
  set_time_limit(120s)
  with_agency(() => {
    _ = agency.deposit("rain", "00")
    command = deposit_command("wind", "06")
    _ = simulate(except: [:clock_jump], () => agency.run(command))
    is_stored = read_file("{shared_06}/pieces/wind") is not none

    write_file("shared/policy.json", samples.policy_json.replace(`"borrow"`, `"required"`))
    agency.set_clock("07:30")
    _ = agency.deposit("wind", "06")
    expect (agency.revision("06", 1) is not none) == is_stored
  })
}

test "a published edition keeps its policy, even if its pieces are cleared out" with scenarios {
  with_agency(() => {
    agency.publish_partial()
    agency.remove_tree("{shared_06}/pieces")
    write_file("shared/policy.json", samples.policy_json.replace("rain", "snow"))
    _ = agency.deposit("rain", "06")
    expect agency.revision("06", 2) == "wind:06 rain:06 temperature:-"
  })
}

test "the borrower's own policy says what it may borrow, and from which run" with scenarios {
  with_agency(() => {
    _ = agency.deposit("rain", "00")
    _ = agency.deposit("rain", "06")
    (was, now, labels): (Str, Str, Text?) = each(
      ("[0, 6, 12, 18]", "[0, 12]", "wind:12 rain:00 temperature:-"),
      ("[0, 6, 12, 18]", "[0, 6, 9, 12]", none),
      (`"borrow"`, `"required"`, none),
    )

    write_file("shared/policy.json", samples.policy_json.replace(was, now))
    agency.set_clock("13:30")
    _ = agency.deposit("wind", "12")
    expect agency.revision("12", 1) == labels
  })
}

test "a mistake in the policy is pointed out" with scenarios {
  with_agency(() => {
    write_file("shared/policy.json", samples.policy_json.replace("rain", "wind"))
    expect agency.run(deposit_command("wind", "06"))
      == failure(3, `shared/policy.json: "pieces": must list each name once`)
  })
}

test "a deposit that has waited for its turn follows the policy that it then finds" with scenarios {
  with_agency(() => {
    holder = agency.try_lock()
    waiting = scenarios.start_command(full_command(deposit_command("rain", "06")))
    expect waiting.wait_for_exit(2s) is none
    write_file("shared/policy.json", samples.policy_json.replace("rain", "snow"))
    _ = take holder
    expect waiting.wait_for_exit(2s) == 1
  })
}
