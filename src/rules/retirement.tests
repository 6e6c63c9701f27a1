// A forecast time is retired whole, and is never published again from what's left of it.
import server/scenarios { CommandResult }
import ../agency
import ../main { with_agency }

// Leaves a suspended edition, a published one and a closed one, and nothing that's due.
fn finish_forecast_time() {
  agency.set_clock("13:30")
  for run in ["00", "06", "12"] {
    for piece in ["rain", "wind"] { _ = agency.deposit(piece, run) }
  }

  _ = agency.withdraw("wind", "12")
  agency.remove_tree("public/2027-01-07T18Z/run-2027-01-07T00Z")
}

// Readers have to find the forecast time as it was, or not at all.
fn check_whole_or_retired() {
  if agency.link() is none {
    expect agency.revision("12", 1) is none and agency.notices() is none
  } else {
    expect agency.latest() == "06 r1" and agency.revision("06", 1) is not none
    expect agency.notices() == ["12 wind 1 withdrawn: faulty"]
  }
}

test "seal doesn't publish a withdrawn piece from what an interrupted retirement left"
    with scenarios {
  with_agency(() => {
    for piece in ["temperature", "rain", "wind"] { _ = agency.deposit(piece, "06") }
    _ = agency.withdraw("wind", "06")
    agency.set_clock("07:30")
    change = each(0..30)
    scenarios.main_host().edit_disk(disk => { disk.failing_changes = [change] })
    _ = agency.retire()
    scenarios.main_host().edit_disk(disk => { disk.failing_changes = [] })
    expect agency.run("seal") == CommandResult {} and agency.latest() is none
  })
}

test "however a retirement ends, nothing is published, and a repeat finishes it" with scenarios {
  set_time_limit(120s)
  with_agency(() => {
    finish_forecast_time()
    has_policy = each(true, false)
    if not has_policy { scenarios.remove_file("shared/policy.json") }
    is_done = simulate(except: [:clock_jump], () => agency.retire())
    expect agency.run("seal").stdout == ""
    check_whole_or_retired()

    if not is_done {
      // The shared folder is now an empty one.
      is_refused = not has_policy and agency.remains() == []
      expect agency.retire() == not is_refused
      if is_refused { return }
    }

    scenarios.power_loss()
    expect agency.remains() == []
  })
}

fn seal_or_retire(is_seal: Bool) {
  if is_seal { expect agency.run("seal") == CommandResult {} } else { expect agency.retire() }
}

test "at any step of a retirement or a seal, the other can run, and nothing is published"
    with scenarios {
  set_time_limit(120s)
  with_agency(() => {
    finish_forecast_time()
    is_seal_first = each(false, true)
    (_, met) = agency.pause_at_each_step(
      () => seal_or_retire(is_seal_first),
      _ => seal_or_retire(not is_seal_first),
      pause: 1s,
    )

    if met is none { expect agency.retire() }
    expect agency.remains() == []
  })
}
