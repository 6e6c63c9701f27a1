// A published edition can be put right after it's been cleared out of the shared folder.
import server/scenarios { CommandResult, write_file }
import ../agency {
  contents, correct_command, deposit_command, failure, other_contents, public_06, says, shared_06,
  wrong_deposit,
}
import ../main { with_agency }
import ../samples

fn publish_and_clear_out() {
  for piece in ["wind", "rain", "temperature"] { _ = agency.deposit(piece, "06") }
  agency.set_clock("07:30")
  agency.remove_tree(shared_06)
}

test "other rain is refused for a cleared-out edition" with scenarios {
  with_agency(() => {
    publish_and_clear_out()
    expect agency.run(wrong_deposit("rain", "06")) == failure(1, other_contents)
  })
}

test "a deposit that differs from an unpublished correction doesn't remake the pieces folder"
    with scenarios {
  with_agency(() => {
    publish_and_clear_out()
    _ = agency.withdraw("wind", "06")
    _ = agency.correct("rain", "06")
    agency.remove_tree("{shared_06}/pieces")
    command = wrong_deposit("rain", "06")
    before = agency.snapshot()
    expect agency.run(command) == failure(1, other_contents) and agency.snapshot() == before
  })
}

test "a cleared-out edition gets its corrected rain" with scenarios {
  with_agency(() => {
    publish_and_clear_out()

    // An older build would have taken the new rain as a deposit.
    if each(false, true) {
      write_file("{shared_06}/pieces/rain", contents("rain", "06", version: 2))
    }

    expect agency.correct("rain", "06")
      == says("06", ["corrected rain to version 2", "published revision 2 (complete)"])
    expect agency.revision("06", 2) == "wind:06 rain:06v2 temperature:06"
    expect agency.latest() == "06 r2"
  })
}

test "a borrowed piece can be corrected or withdrawn after its lender is cleared out"
    with scenarios {
  with_agency(() => {
    agency.publish_partial()
    agency.remove_tree("shared/2027-01-07T18Z/run-2027-01-07T00Z")
    if each(false, true) {
      _ = agency.withdraw("rain", "00")
      expect agency.link() is none
    }

    _ = agency.correct("rain", "00")
    expect agency.revision("06", 2) == "wind:06 rain:00v2 temperature:-"
  })
}

test "whatever has been removed, a correction that takes an edition from readers says so"
    with scenarios {
  with_agency(() => {
    agency.publish_both()
    _ = agency.deposit("temperature", "06")
    if each(false, true) {
      for path in ["{public_06}/r2", "public/2027-01-07T18Z/latest"] { agency.remove_tree(path) }
      _ = agency.output_of("seal")  // The edition is closed, but its first revision is the latest.
    }

    agency.remove_tree(each("nothing", "{shared_06}/pieces", shared_06, "shared/2027-01-07T18Z"))
    agency.remove_tree(each("nothing", "shared/policy.json", "{public_06}/r1/pieces/wind"))
    result = agency.run(correct_command("rain", "00"))
    is_kept = agency.latest() is some(link) and link.starts_with("06")
    expect is_kept or result.exit_code == 3 or result.stdout.contains("T06Z: closed")
  })
}

test "a cleared-out edition waits for a policy that fits, but the link doesn't" with scenarios {
  with_agency(() => {
    agency.publish_both()
    agency.remove_tree(shared_06)
    (was, now) = each(
      ("temperature", "snow"),
      (`"borrow"`, `"required"`),
      ("[0, 6,", "[0,"),
      ("[0, 6,", "[0, 3, 6,"),
    )

    write_file("shared/policy.json", samples.policy_json.replace(was, now))
    edition = "2027-01-07T18Z from run 2027-01-07T06Z"
    unfit = failure(3, "shared/policy.json: it doesn't fit {edition}, which has to be opened again")
    expect agency.run(correct_command("wind", "06"))
      == CommandResult { ..unfit, stdout: says("06", ["corrected wind to version 2"]) }
    expect agency.latest() == "00 r1" and agency.notices() == ["06 wind 1 corrected: rerun"]
    expect agency.run("seal") == unfit

    write_file("shared/policy.json", samples.policy_json)
    expect agency.output_of("seal").contains("published") and agency.latest() == "06 r2"
  })
}

test "a cleared-out edition isn't opened again for a number that the link shows to be used"
    with scenarios {
  with_agency(() => {
    agency.publish_both()
    _ = agency.deposit("temperature", "06")
    for path in ["{public_06}/r2", shared_06] { agency.remove_tree(path) }
    _ = agency.correct("rain", "00")
    expect agency.revision("06", 2) is none
  })
}

test "however the correction of a cleared-out edition ends, a repeat does it once" with scenarios {
  set_time_limit(120s)
  with_agency(() => {
    publish_and_clear_out()
    command = correct_command("rain", "06")
    result = simulate(except: [:clock_jump], () => agency.run(command))
    if result.exit_code != 0 { _ = agency.output_of(command) }
    scenarios.power_loss()
    expect agency.revision("06", 2) == "wind:06 rain:06v2 temperature:06"
    expect agency.latest() == "06 r2" and agency.revision_count() == 2
  })
}

test "editions from an older build are put right after they're cleared out" with scenarios {
  with_agency(() => {
    agency.set_clock("20:00")
    if each(false, true) {
      agency.write_unversioned("00")
      agency.write_unversioned("06", borrowed: ["rain", "temperature"])
      agency.remove_tree(shared_06)
      expect agency.correct("rain", "00")
        == says("00", ["corrected rain to version 2"])
          + says("06", ["published revision 2 (borrowed rain, temperature)"])
          + says("00", ["published revision 2 (complete)"])
    } else {
      agency.write_unversioned("06")
      agency.remove_tree("shared/2027-01-07T18Z")
      expect agency.run(wrong_deposit("rain", "06")) == failure(1, other_contents)
      command = deposit_command("rain", "06")
      write_file("jobs/rain-06-18", "of another size")
      expect agency.run(command) == failure(1, other_contents)
      expect agency.correct("rain", "06")
        == says("06", ["corrected rain to version 2", "published revision 2 (complete)"])
    }
  })
}
