// Corrections and withdrawals take a bad version out of use.
import server/scenarios { CommandResult, check_concurrent, write_file }
import ../agency {
  correct_command, deposit_command, failure, full_command, other_contents, says, shared_06,
  withdraw_command,
}
import ../main { with_agency }
import ../samples

test "a correction revises its own edition and its borrower's, once" with scenarios {
  with_agency(() => {
    agency.publish_both()
    expect agency.correct("rain", "00")
      == says("00", ["corrected rain to version 2"])
        + says("06", ["published revision 2 (borrowed rain; omitted temperature)"])
        + says("00", ["published revision 2 (omitted temperature)"])
    expect agency.correct("rain", "00") == says("00", ["already has rain"])

    expect agency.revision("06", 1) == "wind:06 rain:00 temperature:-"
    expect agency.revision("06", 2) == "wind:06 rain:00v2 temperature:-"
    expect agency.revision("00", 2) == "wind:00 rain:00v2 temperature:-"
    expect agency.revision_count() == 4 and agency.latest() == "06 r2"
  })
}

test "deposits and corrections are compared with the version in force" with scenarios {
  with_agency(() => {
    _ = agency.deposit("wind", "06")
    waiting = "waiting for rain, temperature"
    same = says("06", ["already has wind", waiting])
    expect agency.correct("wind", "06", 1) == same
    expect agency.correct("wind", "06") == says("06", ["corrected wind to version 2", waiting])

    command = deposit_command("wind", "06")
    expect agency.run(command) == failure(1, other_contents)
    expect agency.output_of("{command}v2") == same
    expect agency.correct("wind", "06", 1) == says("06", ["corrected wind to version 3", waiting])
  })
}

test "a mistaken correction or withdrawal changes nothing" with scenarios {
  with_agency(() => {
    agency.publish_partial()
    strangers = [
      correct_command("rain", "06"),  // It's only borrowed.
      correct_command("snow", "06"),
      correct_command("wind", "12"),
      correct_command("wind", "06", hour: "12"),
      withdraw_command("rain", "06"),
      withdraw_command("wind", "06", hour: "12"),
    ]

    command = correct_command("wind", "06")
    write_file("jobs/wind-06-18v2-empty", "")
    files = agency.all_files()
    for stranger in strangers {
      expect agency.run(stranger) == failure(1, "that run never deposited that piece")
    }

    for reason in ["", "--reason ''", "--reason ' \t'"] {
      for line in [command, withdraw_command("wind", "06").replace("faulty", "rerun")] {
        result = agency.run(line.replace("--reason rerun", reason))
        expect result.exit_code == 2 and result.stderr.contains("--reason")
      }
    }

    expect agency.run("{command}-empty") == failure(1, "the file is empty")
    expect agency.run("{command}x") == failure(3, "jobs/wind-06-18v2x: no such file or folder")
    expect agency.all_files() == files
  })
}

test "a file that changes while its correction waits for the lock isn't taken" with scenarios {
  with_agency(() => {
    agency.publish_partial()
    holder = agency.try_lock()
    waiting = scenarios.start_command(full_command(correct_command("wind", "06")))
    expect waiting.wait_for_exit(2s) is none
    write_file("jobs/wind-06-18v2", "half")
    _ = take holder
    expect waiting.wait_for_exit(2s) == 3
    expect agency.deposit("wind", "06") == says("06", ["already has wind"])
  })
}

test "a deposit can't put the bad bytes in the place of a lost correction" with scenarios {
  with_agency(() => {
    _ = agency.deposit("wind", "06")
    _ = agency.correct("wind", "06")
    agency.remove_tree("{shared_06}/v2/wind")
    expect agency.run(deposit_command("wind", "06"))
      == failure(3, "{shared_06}/v2/wind: no such file or folder")
    expect agency.deposit("rain", "06")
      == says("06", ["deposited rain", "waiting for wind, temperature"])
    expect agency.correct("wind", "06")
      == says("06", ["corrected wind to version 3", "waiting for temperature"])
  })
}

test "a withdrawn piece is missing, for borrowers too, until it's corrected" with scenarios {
  with_agency(() => {
    agency.publish_both()
    news = ["suspended, waiting for rain"]
    both = says("06", news) + says("00", news)
    expect agency.withdraw("rain", "00") == says("00", ["withdrew rain"]) + both
    expect agency.withdraw("rain", "00") == says("00", ["already withdrew rain"]) + both
    expect agency.run(deposit_command("rain", "00"))
      == failure(1, "that piece is withdrawn, until `correct` gives it a new version")
    expect agency.run("seal") == CommandResult {}
    expect agency.deposit("temperature", "06") == says("06", ["deposited temperature", news[0]])

    expect agency.correct("rain", "00", 1)  // These are the bytes that were withdrawn.
      == says("00", ["corrected rain to version 2"])
        + says("06", ["published revision 2 (borrowed rain)"])
        + says("00", ["published revision 2 (omitted temperature)"])
  })
}

test "an edition that loses a piece early is suspended until its own deadline" with scenarios {
  with_agency(() => {
    for piece in ["wind", "rain", "temperature"] { _ = agency.deposit(piece, "06") }
    write_file("shared/policy.json", samples.policy_json.replace("90", "0"))
    news = "suspended, waiting for temperature"
    expect agency.withdraw("temperature", "06") == says("06", ["withdrew temperature", news])
    expect agency.output_of("status").contains("{news} (deadline 2027-01-07T07:30:00Z)")

    agency.set_clock("07:30")
    expect agency.output_of("seal") == says("06", ["published revision 2 (omitted temperature)"])
    expect agency.latest() == "06 r2"
  })
}

test "an edition whose only piece is withdrawn isn't made up of loans" with scenarios {
  with_agency(() => {
    write_file("shared/policy.json", samples.policy_json.replace("required", "borrow"))
    agency.publish_both()
    expect agency.withdraw("wind", "06")
      == says("06", ["withdrew wind", "suspended, waiting for a piece of its own"])
    expect agency.deposit("rain", "06")
      == says("06", ["deposited rain", "published revision 2 (borrowed wind; omitted temperature)"])
  })
}

test "editions from before there were versions are corrected, suspended and resumed"
    with scenarios {
  with_agency(() => {
    agency.set_clock("20:00")
    agency.write_unversioned("00")
    agency.write_unversioned("06", borrowed: ["rain"])

    expect agency.correct("rain", "00")
      == says("00", ["corrected rain to version 2"])
        + says("06", ["published revision 2 (borrowed rain)"])
        + says("00", ["published revision 2 (complete)"])
    expect agency.correct("rain", "00") == says("00", ["already has rain"])
    expect agency.withdraw("temperature", "06")
      == says("06", ["withdrew temperature", "published revision 3 (borrowed rain, temperature)"])

    suspended = "suspended, waiting for wind"
    expect agency.withdraw("wind", "06") == says("06", ["withdrew wind", suspended])
    expect agency.run(deposit_command("wind", "06"))
      == failure(1, "that piece is withdrawn, until `correct` gives it a new version")
    expect agency.output_of("status")
      == says("06", ["{suspended} (deadline 2027-01-07T07:30:00Z)"])
        + says("00", ["revision 2 (complete), latest"])
    expect agency.withdraw("temperature", "00")
      == says("00", ["withdrew temperature"])
        + says("06", [suspended])
        + says("00", ["published revision 3 (omitted temperature)"])
    expect agency.correct("wind", "06") == says("06", [
      "corrected wind to version 2",
      "published revision 4 (borrowed rain; omitted temperature)",
    ])
  })
}

// Starting from `publish_both`, a command, where it leaves the link, how many revisions there then
// are, and its notice.
data Remedy { command: Text, latest: Text?, revisions: Int, notice: Text }

fn each_remedy() -> Remedy {
  (command, latest, revisions, notice): (Text, Text?, Int, Text) = each(
    (correct_command("rain", "00"), "06 r2", 4, "00 rain 1 corrected: rerun"),
    (withdraw_command("wind", "06"), "00 r1", 2, "06 wind 1 withdrawn: faulty"),
    (withdraw_command("rain", "00"), none, 2, "00 rain 1 withdrawn: faulty"),
  )

  Remedy { command, latest, revisions, notice }
}

fn Remedy.is_done(self) -> Bool {
  agency.latest() == @latest
    and agency.revision_count() == @revisions
    and agency.notices() == [@notice]
}

test "at every step of a remedy, readers find the old link or the new, and then the notice"
    with scenarios {
  set_time_limit(120s)
  with_agency(() => {
    agency.publish_both()
    remedy = each_remedy()
    (result, seen) = agency.pause_at_each_step(
      () => agency.run(remedy.command),
      _ => (agency.latest(), agency.notices()),
      limit: 500,
    )

    expect result.exit_code == 0 and remedy.is_done()
    if seen is some((link, notices)) {
      expect link == remedy.latest or (link == "06 r1" and notices is none)
      expect notices is none or notices == [remedy.notice]
    }
  })
}

test "however a remedy ends, seal leaves it done or not begun, and a repeat does it once"
    with scenarios {
  set_time_limit(120s)
  with_agency(() => {
    agency.publish_both()
    remedy = each_remedy()
    result = simulate(except: [:clock_jump], () => agency.run(remedy.command))
    if result.exit_code != 0 {
      if each(false, true) {
        _ = agency.output_of("seal")
        scenarios.power_loss()
        expect remedy.is_done()
          or (agency.latest() == "06 r1"
            and agency.revision_count() == 2
            and agency.notices() is none)
      }

      _ = agency.output_of(remedy.command)
    }

    scenarios.power_loss()
    expect remedy.is_done()
    expect agency.output_of(remedy.command).contains("already") and remedy.is_done()
    expect agency.revision("06", 1) == "wind:06 rain:00 temperature:-"
    if remedy.latest == "06 r2" {
      expect agency.revision("06", 2) == "wind:06 rain:00v2 temperature:-"
    }
  })
}

test "whatever a crashed publisher left, a withdrawn version isn't published afterward"
    with scenarios {
  set_time_limit(120s)
  with_agency(() => {
    agency.publish_both()
    command = deposit_command("temperature", "06")
    _ = simulate(except: [:clock_jump], () => agency.run(command))
    _ = agency.withdraw("wind", "06")
    view = agency.public_view()

    scenarios.power_loss()
    expect not agency.output_of(command).contains("published")
    expect agency.public_view() == view and agency.latest() == "00 r1"
  })
}

test "a remedy that races with another command acts as if one ran after the other" with scenarios {
  set_time_limit(120s)
  with_agency(() => {
    for (piece, run) in [("rain", "00"), ("wind", "06")] { _ = agency.deposit(piece, run) }
    agency.set_clock("07:30")
    (first, second): (Text, Text) = each(
      ("seal", withdraw_command("rain", "00")),
      (deposit_command("rain", "00"), correct_command("rain", "00")),
      (correct_command("rain", "00"), correct_command("rain", "00", 3)),
      (withdraw_command("rain", "00"), correct_command("wind", "06")),
    )

    check_concurrent(full_command(first), full_command(second), reads: [full_command("status")])
  })
}
