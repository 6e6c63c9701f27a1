// Commands for one forecast time take turns, by a lock.
import sim
import tasks
import server/scenarios { check_concurrent, read_file }
import ../agency { deposit_command, full_command, shared_06 }
import ../main { with_agency }

test "a deposit that waited for a lock that's been removed doesn't take it for its turn"
    with scenarios {
  with_agency(() => {
    remover = agency.try_lock()
    waiting = scenarios.start_command(full_command(deposit_command("wind", "06")))
    expect waiting.wait_for_exit(2s) is none

    agency.remove_tree("shared/2027-01-07T18Z")
    newcomer = agency.try_lock()
    _ = take remover
    expect waiting.wait_for_exit(2s) == 3
    expect newcomer is not none and read_file("{shared_06}/pieces/wind") is none
  })
}

test "whenever its holder replaces the lock, no file changes until the new one is released"
    with scenarios {
  set_time_limit(120s)
  with_agency(() => {
    for piece in ["wind", "rain"] { _ = agency.deposit(piece, "06") }
    agency.set_clock("07:30")
    command = if each(false, true) { "seal" } else { deposit_command("temperature", "06") }
    (_, meddled) = agency.pause_at_each_step(
      () => agency.run("--wait 0s {command}"),
      _ => {
        removed = try agency.try_lock()
        agency.remove_tree("shared/2027-01-07T18Z/.lock")
        _ = take removed
        some((try agency.try_lock(), agency.all_files()))
      },
    )

    if meddled is some(some((_, files))) { expect agency.all_files() == files }
  })
}

test "forecast times that are published at once keep their pieces apart" with scenarios {
  with_agency(() => {
    hours = ["12", "15", "18"]
    for hour in hours { _ = agency.deposit("rain", "00", hour) }
    agency.set_clock("07:30")
    lines = hours.map(hour => deposit_command("wind", "06", hour))
    sim.set_max_delay(1s)
    results = simulate(only: [], () => tasks.map(lines, line => agency.run(line)))

    expect results.all(result => result.exit_code == 0)
    for hour in hours {
      expect agency.revision("06", 1, hour) == "wind:06 rain:00 temperature:-"
      expect agency.latest(hour) == "06 r1"
    }
  })
}

// After the deadline, with only the 00Z run's rain on the shelf, any two of these may meet.
type Rival = new_wind | new_rain | old_wind | seal

fn Rival.command(self) -> Text {
  match self {
    :new_wind => full_command(deposit_command("wind", "06"))
    :new_rain => full_command(deposit_command("rain", "06"))
    :old_wind => full_command(deposit_command("wind", "00"))
    :seal => full_command("seal")
  }
}

test "two commands at once act as if one ran after the other" with scenarios {
  set_time_limit(120s)
  with_agency(() => {
    _ = agency.deposit("rain", "00")
    _ = agency.deposit("wind", "06")
    agency.set_clock("07:30")
    (first, second): (Rival, Rival) = each(
      (:seal, :seal),
      (:seal, :new_rain),
      (:new_wind, :new_rain),
      (:old_wind, :new_rain),
      (:new_rain, :old_wind),
    )

    check_concurrent(first.command(), second.command(), reads: [full_command("status")])
  })
}
