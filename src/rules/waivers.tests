// A waiver lets one edition go without one piece.
import sim
import server/scenarios { CommandResult, check_concurrent, read_file, write_file }
import ../agency {
  deposit_command, failure, full_command, public_06, says, shared_06, waive_command,
  withdraw_command,
}
import ../main { with_agency }
import ../samples

// Leaves the 06Z run past its deadline, with only its wind, and no rain to borrow.
fn wait_for_rain() {
  agency.set_clock("07:30")
  expect agency.deposit("wind", "06") == says("06", ["deposited wind", "waiting for rain"])
}

const without_rain = "published revision 1 (omitted rain, temperature)"

test "a waiver sends out its own edition, once, and no other" with scenarios {
  with_agency(() => {
    wait_for_rain()
    for (run, hour) in [("00", "18"), ("06", "15")] { _ = agency.deposit("wind", run, hour) }
    expect agency.waive("rain", "06") == says("06", ["waived rain", without_rain])
    expect agency.waive("rain", "06") == says("06", ["already waived rain"])
    expect agency.revision("06", 1) == "wind:06 rain:- temperature:-" and agency.latest() == "06 r1"

    agency.set_clock("13:30")
    expect agency.deposit("wind", "12") == says("12", ["deposited wind", "waiting for rain"])
    expect agency.run("seal") == CommandResult {} and agency.revision_count() == 1
    expect read_file("shared/policy.json") == samples.policy_json and agency.notices() is none
  })
}

test "an early waiver waits for the deadline, and the piece is still borrowed if it can be"
    with scenarios {
  with_agency(() => {
    _ = agency.deposit("wind", "06")
    waiting = "waiting for rain, temperature"
    expect agency.waive("rain", "06") == says("06", ["waived rain", waiting])
    expect agency.waive("temperature", "06") == says("06", ["already waived temperature", waiting])
    (lent, labels) = each(
      ("rain", "wind:06 rain:00 temperature:-"),
      ("temperature", "wind:06 rain:- temperature:00"),
    )

    _ = agency.deposit(lent, "00")
    agency.set_clock("07:29")
    expect agency.run("seal") == CommandResult {}
    agency.set_clock("07:30")
    _ = agency.output_of("seal")
    expect agency.revision("06", 1) == labels
  })
}

test "a waiver doesn't bring a distant deadline forward" with scenarios {
  with_agency(() => {
    agency.set_clock("20:00")
    write_file("shared/policy.json", samples.policy_json.replace("90", "100000000"))
    agency.write_waiting("06", ["wind", "temperature"])
    expect agency.waive("rain", "06") == says("06", ["waived rain", "waiting for rain"])
  })
}

test "a waiver of a piece that's there changes nothing, until that's withdrawn" with scenarios {
  with_agency(() => {
    agency.publish_partial()
    expect agency.waive("rain", "06") == says("06", ["waived rain"])
    _ = agency.deposit("rain", "06")
    for run in ["06", "00"] { _ = agency.withdraw("rain", run) }
    expect agency.revision("06", 2) == "wind:06 rain:06 temperature:-"
    expect agency.revision("06", 3) == "wind:06 rain:00 temperature:-"
    expect agency.revision("06", 4) == "wind:06 rain:- temperature:-"
  })
}

test "a waiver that can't be granted changes nothing" with scenarios {
  with_agency(() => {
    _ = agency.deposit("rain", "06")
    _ = agency.deposit("wind", "00")
    agency.remove_tree("shared/2027-01-07T18Z/run-2027-01-07T00Z/pieces")  // It was cut short.
    agency.remove_tree("shared/2027-01-07T18Z/.lock")

    // The edition's own terms decide, and not the policy of the moment.
    changed = samples.policy_json.replace("required", "borrow").replace("temperature", "snow")
    write_file("shared/policy.json", changed)
    agency.set_clock("07:30")
    unstarted = "that edition has no deposit in the shared folder"
    (command, reason): (Text, Str) = each(
      (waive_command("wind", "06"), "that piece is required, so it can't be waived"),
      (waive_command("snow", "06"), "the edition has no piece of that name"),
      (waive_command("rain", "00"), unstarted),
      (waive_command("rain", "12"), unstarted),
      (waive_command("rain", "06", "12"), unstarted),
    )

    files = agency.all_files()
    expect agency.run(command) == failure(1, reason) and agency.all_files() == files
    expect not agency.is_folder("shared/2027-01-07T12Z")
  })
}

test "a waiver ends a suspension, but doesn't open a closed edition" with scenarios {
  with_agency(() => {
    agency.publish_both()
    _ = agency.withdraw("rain", "00")
    agency.remove_tree("{public_06}/r1")
    closed = "closed, since revision 1 was removed from the public folder"
    expect agency.waive("rain", "06") == says("06", ["waived rain", closed])
    expect agency.waive("rain", "00")
      == says("00", ["waived rain", "published revision 2 (omitted rain, temperature)"])
    expect agency.latest() == "00 r2" and agency.notices() == ["00 rain 1 withdrawn: faulty"]
  })
}

test "an edition whose pieces are all waived still needs one of its own" with scenarios {
  with_agency(() => {
    write_file("shared/policy.json", samples.policy_json.replace("required", "borrow"))
    wait_for_rain()
    _ = agency.withdraw("wind", "06")
    expect agency.waive("wind", "06") == says("06", ["waived wind", "waiting for rain"])
    expect agency.waive("rain", "06")
      == says("06", ["waived rain", "waiting for a piece of its own"])
  })
}

test "a manifest that omits a piece is still damage, unless that piece is waived" with scenarios {
  with_agency(() => {
    wait_for_rain()
    _ = agency.waive("rain", "06")
    scenarios.remove_file("{shared_06}/waived/rain")
    expect agency.run(each("seal", "status"))
      == failure(3, "{public_06}/r1/manifest.json: it doesn't fit the edition's terms")
    expect agency.waive("rain", "06") == says("06", ["waived rain"])
  })
}

test "a waiver that was used outlasts the clearing out of the shared folder" with scenarios {
  with_agency(() => {
    wait_for_rain()
    _ = agency.waive("rain", "06")
    agency.remove_tree(each(shared_06, "shared/2027-01-07T18Z"))
    expect agency.deposit("temperature", "06")
      == says("06", ["deposited temperature", "published revision 2 (omitted rain)"])
    expect agency.waive("rain", "06") == says("06", ["already waived rain"])
  })
}

test "a waiver holds even if its edition's only piece is lost, and deposited again" with scenarios {
  with_agency(() => {
    _ = agency.deposit("wind", "06")
    _ = agency.waive("rain", "06")
    _ = agency.waive("temperature", "06")
    agency.remove_tree("{shared_06}/pieces")  // So may a power cut, if its deposit was killed.
    write_file("shared/policy.json", samples.policy_json.replace("borrow_or_omit", "required"))
    agency.set_clock("07:30")
    expect agency.deposit("wind", "06") == says("06", ["deposited wind", without_rain])
  })
}

test "editions from before there were waivers go out while the rain job is down" with scenarios {
  with_agency(() => {
    agency.set_clock("20:00")
    agency.write_waiting("06", ["wind", "temperature"])
    agency.write_waiting("12", ["wind"])

    expect agency.waive("rain", "12")
      == says("12", ["waived rain", "published revision 1 (borrowed temperature; omitted rain)"])
    expect agency.waive("rain", "12") == says("12", ["already waived rain"])
    expect agency.output_of("status")
      == says("12", ["revision 1 (borrowed temperature; omitted rain), latest"])
        + says("06", ["waiting for rain (deadline 2027-01-07T07:30:00Z)"])
    expect agency.deposit("rain", "06")
      == says("06", ["deposited rain"])
        + says("12", ["published revision 2 (borrowed rain, temperature)"])
        + says("06", ["published revision 1 (complete)"])
    expect agency.withdraw("rain", "06")
      == says("06", ["withdrew rain"])
        + says("12", ["published revision 3 (borrowed temperature; omitted rain)"])
        + says("06", ["suspended, waiting for rain"])
    expect agency.waive("rain", "06")
      == says("06", ["waived rain", "published revision 2 (omitted rain)"])
    expect agency.run(waive_command("rain", "18"))
      == failure(1, "that edition has no deposit in the shared folder")
  })
}

test "however a waiver ends, nothing outlasts it, and a repeat makes it last" with scenarios {
  set_time_limit(120s)
  with_agency(() => {
    wait_for_rain()
    if each(false, true) { agency.set_clock("07:00") }  // Then nothing is published at first.
    command = waive_command("rain", "06")
    result = simulate(except: [:clock_jump], () => agency.run(command))
    if result.exit_code != 0 {
      if each(false, true) {
        _ = agency.output_of("seal")
        scenarios.power_loss()
        expect agency.run("seal") == CommandResult {}
      }

      _ = agency.output_of(command)
    }

    scenarios.power_loss()
    agency.set_clock("07:30")
    _ = agency.output_of("seal")
    expect agency.public_view() == ["wind:06 rain:- temperature:-", none, none, "06 r1"]
  })
}

test "a revision doesn't outlast a waiver whose writer was killed at any step" with scenarios {
  set_time_limit(120s)
  with_agency(() => {
    wait_for_rain()
    (_, killed) = agency.pause_at_each_step(
      () => agency.run(waive_command("rain", "06")),
      caller => sim.kill(caller),
    )

    _ = agency.output_of("seal")
    view = agency.public_view()
    scenarios.power_loss()
    expect agency.run("seal") == CommandResult {} and agency.public_view() == view
  })
}

test "a waiver that races with another command acts as if one ran after the other" with scenarios {
  set_time_limit(120s)
  with_agency(() => {
    wait_for_rain()
    rival: Text = each(
      waive_command("rain", "06"),
      deposit_command("rain", "06"),
      deposit_command("rain", "00"),
      withdraw_command("wind", "06"),
    )

    check_concurrent(full_command(waive_command("rain", "06")), full_command(rival), reads: [
      full_command("status"),
    ])
  })
}

test "status doesn't take a waiver that overtakes it for damage" with scenarios {
  set_time_limit(120s)
  with_agency(() => {
    wait_for_rain()
    (result, waived) = agency.pause_at_each_step(
      () => agency.run("status"),
      _ => agency.waive("rain", "06"),
      limit: 60,
    )

    expect result == CommandResult { stdout: result.stdout }
    if waived is some(news) { expect news == says("06", ["waived rain", without_rain]) }
  })
}
