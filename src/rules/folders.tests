// A command changes nothing unless it's given a shared folder and the public one that it's tied to.
import server/scenarios { CommandResult, write_file }
import ../agency { correct_command, deposit_command, failure, says, withdraw_command }
import ../main { with_agency }
import ../samples

fn run_with_public(folder: Str, command: Str) -> CommandResult {
  scenarios.run_command("--shared shared --public {folder} {command}")
}

fn wrong_folder(folder: Str) -> CommandResult {
  failure(3, "{folder}: the shared folder belongs to another public folder")
}

test "the two folders have to exist, and to be apart" with scenarios {
  with_agency(() => {
    command = deposit_command("wind", "06")
    expect scenarios.run_command("--shared shared --public gone {command}")
      == failure(3, "gone: no such file or folder")
    expect scenarios.run_command("--shared shared --public {each("shared", ".")} {command}")
      == failure(2, "the shared folder can't be in the public one")
  })
}

test "no command takes an empty folder for the shared one" with scenarios {
  with_agency(() => {
    agency.publish_both()
    write_file("empty/lost+found/.keep", "")
    command = agency.each_command()
    before = agency.snapshot()
    expect scenarios.run_command("--shared empty --public public {command}")
      == failure(3, "empty: it isn't a shared folder, since it has no policy and no forecast time")
    expect agency.snapshot() == before
  })
}

test "a last piece that's given an empty public folder doesn't close its edition" with scenarios {
  with_agency(() => {
    agency.publish_partial()
    write_file("empty/.keep", "")
    expect run_with_public("empty", deposit_command("wind", "00")).exit_code == 3
    expect agency.deposit("wind", "00")
      == says("00", ["deposited wind", "published revision 1 (omitted temperature)"])
  })
}

type Impostor = empty | of_another_agency | inside | in_its_place

test "whatever other public folder a command is given, it changes nothing" with scenarios {
  with_agency(() => {
    agency.publish_both()
    folder: Str = match each(Impostor.all) {
      :empty => "empty"
      :of_another_agency => {
        write_file("theirs/policy.json", samples.policy_json)
        write_file("other/.keep", "")
        for piece in ["wind", "rain"] {
          line = "--shared theirs --public other {deposit_command(piece, "06")}"
          expect scenarios.run_command(line).exit_code == 0
        }

        "other"
      }
      :inside => "public/2027-01-07T18Z"
      :in_its_place => {
        agency.rename("public", "unmounted")
        "public"
      }
    }

    write_file("{folder}/.keep", "")
    command = agency.each_command()
    before = agency.snapshot()
    expect run_with_public(folder, command) == wrong_folder(folder)
    expect agency.snapshot() == before
  })
}

test "the public folder can be moved, reached by a link, or emptied of its forecast times"
    with scenarios {
  with_agency(() => {
    agency.publish_both()
    agency.rename("public", "moved")
    agency.make_symlink("moved", "linked")
    if each(false, true) { agency.remove_tree("moved/2027-01-07T18Z") }
    expect run_with_public(each("moved", "linked"), agency.each_command()).exit_code == 0
  })
}

test "a shared folder belongs to no public one until it has published" with scenarios {
  with_agency(() => {
    write_file("empty/.keep", "")
    for command in [
      deposit_command("rain", "00"),
      correct_command("rain", "00"),
      "seal",
      "status",
    ] {
      expect run_with_public("empty", command).exit_code == 0
    }

    _ = agency.deposit("wind", "00")
    expect agency.latest() == "00 r1" and agency.notices() == ["00 rain 1 corrected: rerun"]
  })
}

test "of two first publications to different folders, one is refused, and stores nothing"
    with scenarios {
  set_time_limit(120s)
  with_agency(() => {
    write_file("other/.keep", "")
    hour = each("18", "12")
    agency.set_clock("07:30")
    _ = agency.deposit("rain", "00")
    _ = agency.deposit("rain", "06", hour)
    (ours, theirs) = (deposit_command("wind", "00"), deposit_command("wind", "06", hour))
    (first, rival) = agency.pause_at_each_step(
      () => agency.run(ours),
      _ => run_with_public("other", theirs),
      limit: 400,
      pause: 1s,
    )

    second = rival else return
    is_first = first.exit_code == 0
    expect [first.exit_code, second.exit_code] == if is_first { [0, 3] } else { [3, 0] }
    expect agency.details_below(if is_first { "other" } else { "public" }).size == 1
    expect agency.details_below("shared").count((path, _) => path.ends_with("/wind")) == 1
  })
}

test "however a first publication ends, just one public folder gets the edition" with scenarios {
  set_time_limit(120s)
  with_agency(() => {
    write_file("other/.keep", "")
    _ = agency.deposit("rain", "00")
    command = deposit_command("wind", "00")
    _ = simulate(except: [:clock_jump], () => agency.run(command))

    codes = ["other", "public"].map(folder => run_with_public(folder, command).exit_code)
    scenarios.power_loss()
    expect codes == if agency.latest() is none { [0, 3] } else { [3, 0] }
    expect (agency.read_public("other/2027-01-07T18Z/latest/manifest.json") is none)
      == (agency.revision("00", 1) is not none)
    expect ["other", "public"].map(folder => run_with_public(folder, "seal").exit_code) == codes
  })
}

test "folders from an older build are paired by their next revision or withdrawal" with scenarios {
  with_agency(() => {
    agency.publish_both()
    for folder in ["shared", "public"] { agency.remove_tree("{folder}/.public-id") }
    write_file("empty/.keep", "")
    _ = agency.output_of(each(deposit_command("rain", "06"), withdraw_command("wind", "06")))
    expect run_with_public("empty", "seal") == wrong_folder("empty")
  })
}

test "an edition that was waiting under an older build ties the folders when it goes out"
    with scenarios {
  with_agency(() => {
    agency.set_clock("20:00")
    agency.write_waiting("06", ["rain"])
    write_file("empty/.keep", "")
    expect agency.deposit("wind", "06")
      == says("06", ["deposited wind", "published revision 1 (omitted temperature)"])

    expect run_with_public("empty", deposit_command("temperature", "06")) == wrong_folder("empty")
    expect agency.deposit("temperature", "06")
      == says("06", ["deposited temperature", "published revision 2 (complete)"])
  })
}

test "the public folder can be switched as README.md shows" with scenarios {
  with_agency(() => {
    agency.publish_partial()
    write_file("other/.keep", "")
    agency.remove_tree("shared/.public-id")
    expect run_with_public("other", deposit_command("wind", "00")).stdout.contains("published")
    expect agency.run("seal") == wrong_folder("public")
  })
}
