// Each revision is published once and whole, despite races, crashes and removals.
import sim
import tasks
import server/scenarios { CommandResult, read_file }
import ../agency { deposit_command, public_06, says, shared_06 }
import ../main { with_agency }

test "pieces that arrive together publish their edition once" with scenarios {
  with_agency(() => {
    lines = ["wind", "rain", "temperature", "wind"].map(piece => deposit_command(piece, "06"))
    sim.set_max_delay(1s)
    results = simulate(only: [], () => tasks.map(lines, line => agency.run(line)))

    expect results.all(result => result.exit_code == 0)
    expect results.sum(result => result.stdout.count("published")) == 1
    expect agency.revision("06", 1) == "wind:06 rain:06 temperature:06"
    expect agency.revision("06", 2) is none and agency.latest() == "06 r1"
  })
}

test "a revision that's removed from the public folder isn't published again" with scenarios {
  with_agency(() => {
    agency.publish_partial()
    _ = agency.deposit("temperature", "06")
    removed = each("public/2027-01-07T18Z", public_06, "{public_06}/r2")
    agency.remove_tree(removed)

    expect agency.run("seal") == CommandResult {}
    closed = "closed, since revision 2 was removed from the public folder"
    expect agency.deposit("rain", "06") == says("06", ["deposited rain", closed])
    expect agency.revision("06", 2) is none and agency.revision("06", 3) is none
  })
}

test "a number isn't used twice, even if its receipt couldn't be saved" with scenarios {
  with_agency(() => {
    _ = agency.deposit("rain", "00")
    _ = agency.deposit("wind", "06")
    agency.set_clock("07:30")
    agency.set_mode(shared_06, 0o555)
    expect agency.run("seal").exit_code == 3
    first = agency.revision("06", 1)

    agency.remove_tree("{public_06}/r1")
    agency.set_mode(shared_06, 0o755)
    _ = agency.deposit("rain", "06")
    expect [first, agency.revision("06", 1)].count(labels => labels is not none) == 1
  })
}

test "a sealed draft is published as it is, and a piece that came since makes the next revision"
    with scenarios {
  with_agency(() => {
    agency.seal_without_publishing()
    expect agency.run("status").stdout.contains("revision 2 (borrowed rain) is due")
    expect agency.deposit("rain", "06") == says("06", [
      "deposited rain",
      "published revision 2 (borrowed rain)",
      "published revision 3 (complete)",
    ])
  })
}

test "removing the last revision closes an edition, even if the next is sealed" with scenarios {
  with_agency(() => {
    agency.seal_without_publishing()
    agency.remove_tree("{public_06}/r1")
    closed = "closed, since revision 1 was removed from the public folder"
    expect agency.deposit("rain", "06") == says("06", ["deposited rain", closed])
    expect agency.revision("06", 2) is none
  })
}

// The views on the way through a first publication, or through a revision, and the deposit that
// starts it. The revision appears first, and then the link moves.
fn stages(is_revision: Bool) -> (Text, List<List<Text?>>) {
  first: Text = "wind:06 rain:00 temperature:-"
  second: Text = "wind:06 rain:06 temperature:-"
  for piece in ["wind", "rain"] { _ = agency.deposit(piece, "00") }
  agency.set_clock("07:30")
  if not is_revision {
    return (
      deposit_command("wind", "06"),
      [[none, none, none, "00 r1"], [first, none, none, "00 r1"], [first, none, none, "06 r1"]],
    )
  }

  _ = agency.deposit("wind", "06")
  (
    deposit_command("rain", "06"),
    [[first, none, none, "06 r1"], [first, second, none, "06 r1"], [first, second, none, "06 r2"]],
  )
}

test "at every step of a publication, a reader finds only whole revisions" with scenarios {
  set_time_limit(120s)
  with_agency(() => {
    (command, views) = stages(each(false, true))
    (result, seen) = agency.pause_at_each_step(() => agency.run(command), _ => agency.public_view())

    expect result.exit_code == 0
    if seen is some(view) { expect views.has(view) }
  })
}

test "after a kill, a power cut or a failing disk, a retry finishes the job once" with scenarios {
  set_time_limit(120s)
  with_agency(() => {
    (command, views) = stages(each(false, true))
    result = simulate(except: [:clock_jump], () => agency.run(command))
    interrupted = agency.public_view()
    expect views.has(interrupted)
    if result.exit_code == 0 { expect interrupted == views[2] }
    manifests = [1, 2].map(number => read_file("{public_06}/r{number}/manifest.json"))

    expect agency.run(command).exit_code == 0
    scenarios.power_loss()
    expect agency.public_view() == views[2]
    expect agency.run("seal") == CommandResult {}
    for at in 0..2 {
      if manifests[at] is some(text) {
        expect read_file("{public_06}/r{at + 1}/manifest.json") == text
      }
    }
  })
}

// Moving the latest link syncs its revision, which would hide a missing sync of the newest run.
test "an older run's revision is durable too, once a deposit has succeeded" with scenarios {
  set_time_limit(120s)
  with_agency(() => {
    agency.publish_partial()
    command = deposit_command("wind", "00")
    result = simulate(except: [:clock_jump], () => agency.run(command))
    if result.exit_code != 0 { expect agency.run(command).exit_code == 0 }
    scenarios.power_loss()
    expect agency.revision("00", 1) == "wind:00 rain:00 temperature:-"
    expect agency.latest() == "06 r1"
  })
}

test "however its publisher ends, a revision appears once, even if it's then removed"
    with scenarios {
  set_time_limit(120s)
  with_agency(() => {
    number = each(1, 2)
    (command, _) = stages(number == 2)
    _ = simulate(except: [:clock_jump], () => agency.run(command))
    was_published = agency.revision("06", number) is not none

    agency.remove_tree("{public_06}/r{number}")
    _ = agency.deposit("temperature", "06")
    expect agency.run(command).exit_code == 0
    expect (agency.revision("06", number) is none) == was_published
  })
}

test "a revision that a reader has seen comes back unchanged after a power cut" with scenarios {
  set_time_limit(120s)
  with_agency(() => {
    number = each(1, 2)
    (command, _) = stages(number == 2)
    path = "{public_06}/r{number}/manifest.json"
    (_, seen) = agency.pause_at_each_step(
      () => agency.run(command),
      _ => {
        text = read_file(path)
        scenarios.power_loss()
        text
      },
    )

    if seen is some(some(text)) {
      _ = agency.deposit("temperature", "06")
      expect read_file(path) == text and agency.latest() == "06 r{number + 1}"
    }
  })
}
