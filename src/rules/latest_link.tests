// The latest link goes forward to newer editions, and back only to get off a bad version.
import server/scenarios { CommandResult, write_file }
import ../agency {
  correct_command, deposit_command, failure, public_06, says, shared_06, withdraw_command,
}
import ../main { with_agency }

test "a late older run is published, but doesn't become the latest" with scenarios {
  with_agency(() => {
    agency.publish_partial()
    expect agency.latest() == "06 r1"

    // A link that someone has removed is put back as it was.
    if each(false, true) { agency.remove_tree("public/2027-01-07T18Z/latest") }

    _ = agency.deposit("wind", "00")
    expect agency.revision("00", 1) == "wind:00 rain:00 temperature:-"
    expect agency.latest() == "06 r1"
  })
}

test "a newer run becomes the latest once it's sealed, for its own forecast time" with scenarios {
  with_agency(() => {
    for hour in ["12", "18"] {
      for piece in ["rain", "wind", "temperature"] { _ = agency.deposit(piece, "00", hour) }
    }

    _ = agency.deposit("rain", "06")
    expect agency.latest() == "00 r2"

    agency.set_clock("07:30")
    _ = agency.deposit("wind", "06")
    expect agency.latest() == "06 r1" and agency.latest("12") == "00 r2"
  })
}

test "trouble with an older run's public folder doesn't hold up the latest link" with scenarios {
  with_agency(() => {
    _ = agency.deposit("rain", "00")
    blocked = "public/2027-01-07T18Z/run-2027-01-07T00Z"
    write_file(blocked, "in the way")
    agency.set_clock("07:30")
    result = agency.run(deposit_command("wind", "06"))
    expect result.exit_code == 3 and result.stderr == "lastpiece: {blocked}: it isn't a folder\n"
    expect agency.latest() == "06 r1"
  })
}

test "an older run doesn't become the latest while a newer one can't be read" with scenarios {
  with_agency(() => {
    _ = agency.deposit("rain", "00")
    write_file(public_06, "in the way")
    expect agency.run(deposit_command("wind", "00")).exit_code == 3
    expect agency.revision("00", 1) is not none and agency.latest() is none
  })
}

test "a stray name in the public folder doesn't capture the latest link" with scenarios {
  with_agency(() => {
    agency.publish_partial()
    write_file("{public_06}/r7", "")
    expect agency.run("seal").exit_code == 3

    scenarios.remove_file("{public_06}/r7")
    _ = agency.deposit("temperature", "06")
    expect agency.latest() == "06 r2"
  })
}

type Stray = file | folder | broken_manifest | copy_of(hour: Text)

test "the latest link only moves to a folder whose manifest says that it's that revision"
    with scenarios {
  with_agency(() => {
    agency.publish_partial()
    agency.set_clock("12:00")
    for piece in ["wind", "rain", "temperature"] { _ = agency.deposit(piece, "12", "15") }
    noon = "public/2027-01-07T18Z/run-2027-01-07T12Z"
    path = each("{public_06}/r2", "{noon}/r1", "{noon}/r10")
    stray: Stray = each(:file, :folder, :broken_manifest, :copy_of("18"), :copy_of("15"))
    match stray {
      :file => write_file(path, "")
      :folder => write_file("{path}/pieces/wind", "gale")
      :broken_manifest => write_file("{path}/manifest.json", "[]")
      :copy_of(hour) => {
        text = agency.read_public("public/{agency.in_full(hour)}/latest/manifest.json")
        write_file("{path}/manifest.json", text else panic("it's published"))
      }
    }

    result = agency.run("seal")
    expect agency.latest() == "06 r1"
    expect result.exit_code == 3 and result.stderr.starts_with("lastpiece: {path}")

    agency.remove_tree(path)
    expect agency.run("seal") == CommandResult {} and agency.latest() == "06 r1"
  })
}

test "a latest link that leads somewhere else is left alone" with scenarios {
  with_agency(() => {
    agency.publish_partial()
    agency.remove_tree("public/2027-01-07T18Z/latest")
    agency.make_symlink("pinned", "public/2027-01-07T18Z/latest")

    expect agency.run("seal")
      == failure(3, "public/2027-01-07T18Z/latest: it doesn't lead to a revision")
    expect agency.link() == "pinned"
  })
}

test "the latest link goes back past suspended editions, and then forward again" with scenarios {
  with_agency(() => {
    agency.publish_both()
    _ = agency.withdraw("wind", "06")
    expect agency.run("seal") == CommandResult {} and agency.latest() == "00 r1"
    _ = agency.deposit("temperature", "00")
    expect agency.latest() == "00 r2"

    _ = agency.withdraw("wind", "00")
    expect agency.run("seal") == CommandResult {} and agency.link() is none
    _ = agency.correct("wind", "06")
    _ = agency.correct("wind", "00")
    expect agency.latest() == "06 r2"
  })
}

test "the latest link leaves a bad version whose next revision fails, until that's mended"
    with scenarios {
  with_agency(() => {
    agency.publish_both()
    path = each(
      "{public_06}/r1/pieces/rain",
      "{public_06}/r1/manifest.json",
      "{public_06}/r2",
      "{shared_06}/terms.json",
    )
    kept = agency.read_public(path)
    write_file(path, "damage")
    expect agency.run(correct_command("wind", "06")).exit_code == 3
    expect agency.latest() == "00 r1" and agency.notices() == ["06 wind 1 corrected: rerun"]

    if kept is some(text) { write_file(path, text) } else { scenarios.remove_file(path) }
    _ = agency.output_of("seal")
    expect agency.latest() == "06 r2"
  })
}

test "a stray in a newer run doesn't keep the latest link on a bad version" with scenarios {
  with_agency(() => {
    agency.publish_both()
    write_file("public/2027-01-07T18Z/run-2027-01-07T12Z/r1", "")
    expect agency.run(correct_command("wind", "06")).exit_code == 3
    expect agency.latest() == "06 r2"
  })
}

test "a draft that was sealed before a withdrawal keeps its number, but never gets the link"
    with scenarios {
  with_agency(() => {
    agency.seal_without_publishing()
    agency.remove_tree("public/2027-01-07T18Z/latest")
    agency.make_symlink("run-2027-01-07T06Z/r1", "public/2027-01-07T18Z/latest")
    expect agency.withdraw("wind", "06") == says("06", [
      "withdrew wind",
      "published revision 2 (borrowed rain)",
      "suspended, waiting for wind",
    ])
    expect agency.link() is none
    _ = agency.correct("wind", "06")
    expect agency.latest() == "06 r3"
  })
}

test "a closed edition stays closed, and loses the link just if it held the bad version"
    with scenarios {
  with_agency(() => {
    agency.publish_both()
    _ = agency.deposit("temperature", "06")
    agency.remove_tree(each(public_06, "{public_06}/r2"))
    (command, target): (Text, Text?) = each(
      (correct_command("wind", "06"), "run-2027-01-07T00Z/r1"),
      (withdraw_command("wind", "06"), "run-2027-01-07T00Z/r1"),
      (correct_command("rain", "00"), "run-2027-01-07T00Z/r2"),
      (withdraw_command("rain", "00"), none),
      (correct_command("wind", "00"), "run-2027-01-07T06Z/r2"),
    )

    closed = says("06", ["closed, since revision 2 was removed from the public folder"])
    expect agency.output_of(command).contains(closed) == command.contains("T06Z")
    expect agency.run("seal") == CommandResult {} and agency.link() == target
    expect agency.revision("06", 2) is none and agency.revision("06", 3) is none
  })
}

test "an old correction doesn't make the link fall back from a removed revision" with scenarios {
  with_agency(() => {
    agency.publish_both()
    _ = agency.correct("wind", "06")
    agency.remove_tree("{public_06}/r2")
    _ = agency.correct("wind", "06")
    expect agency.link() == "run-2027-01-07T06Z/r2"
  })
}
