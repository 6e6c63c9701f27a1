// When an edition is published, what it borrows or omits, and when it's revised.
import io
import json
import system
import unix { FileControl }
import server/scenarios { CommandResult, read_file, write_file }
import ../agency { public_06, says }
import ../main { with_agency }
import ../policy { Piece, Policy }

test "the last piece publishes the edition, whichever it is" with scenarios {
  with_agency(() => {
    last = each("wind", "rain", "temperature")
    for piece in ["wind", "rain", "temperature"] {
      if piece != last { _ = agency.deposit(piece, "06") }
    }

    expect agency.revision("06", 1) is none
    expect agency.deposit(last, "06")
      == says("06", ["deposited {last}", "published revision 1 (complete)"])
    expect agency.revision("06", 1) == "wind:06 rain:06 temperature:06"

    expect agency.deposit(last, "06") == says("06", ["already has {last}"])
    expect agency.revision("06", 2) is none
  })
}

test "after the deadline, a deposit seals a partial edition" with scenarios {
  with_agency(() => {
    _ = agency.deposit("rain", "00")
    _ = agency.deposit("temperature", "00", hour: "12")  // This has the same lead time.
    agency.set_clock("07:30")
    expect agency.deposit("wind", "06")
      == says("06", ["deposited wind", "published revision 1 (borrowed rain; omitted temperature)"])
    expect agency.revision("06", 1) == "wind:06 rain:00 temperature:-"
  })
}

test "seal publishes each overdue edition once, and nothing before its deadline" with scenarios {
  with_agency(() => {
    for hour in ["12", "15", "18"] {
      for piece in ["wind", "rain"] { _ = agency.deposit(piece, "06", hour) }
    }

    agency.set_clock("07:29")
    expect agency.run("seal") == CommandResult {}

    agency.set_clock("07:30")
    news = ["published revision 1 (omitted temperature)"]
    expect agency.run("seal --for 2027-01-07T15Z")
      == CommandResult { stdout: says("06", news, "15") }
    expect agency.run("seal") == CommandResult { stdout: says("06", news) + says("06", news, "12") }
    expect agency.run("seal") == CommandResult {}
    expect agency.revision("06", 1, "12") == "wind:06 rain:06 temperature:-"
    expect agency.latest("12") == "06 r1"
  })
}

test "a late piece of the previous run seals the edition that has to borrow it" with scenarios {
  with_agency(() => {
    agency.set_clock("07:30")
    expect agency.deposit("wind", "06") == says("06", ["deposited wind", "waiting for rain"])
    expect agency.deposit("rain", "00")
      == says("00", ["deposited rain"])
        + says("06", ["published revision 1 (borrowed rain; omitted temperature)"])
        + says("00", ["waiting for wind"])
  })
}

test "a borrowed piece isn't lent on to the next run" with scenarios {
  with_agency(() => {
    agency.publish_partial()
    agency.set_clock("14:00")
    expect agency.deposit("wind", "12") == says("12", ["deposited wind", "waiting for rain"])
  })
}

test "a piece isn't omitted because its lender's folder can't be read" with scenarios {
  with_agency(() => {
    _ = agency.deposit("temperature", "00")
    for piece in ["wind", "rain"] { _ = agency.deposit(piece, "06") }
    agency.set_clock("07:30")

    lender = "shared/2027-01-07T18Z/run-2027-01-07T00Z/pieces"
    agency.set_mode(lender, 0)
    expect agency.run("seal").exit_code == 3 and agency.revision_count() == 0

    agency.set_mode(lender, 0o755)
    expect agency.run("seal").exit_code == 0
    expect agency.revision("06", 1) == "wind:06 rain:06 temperature:00"
  })
}

test "each late piece makes a revision, and leaves the earlier ones alone" with scenarios {
  with_agency(() => {
    agency.publish_partial()
    first = read_file("{public_06}/r1/manifest.json")

    expect agency.deposit("temperature", "06")
      == says("06", ["deposited temperature", "published revision 2 (borrowed rain)"])
    expect agency.deposit("rain", "06")
      == says("06", ["deposited rain", "published revision 3 (complete)"])

    expect read_file("{public_06}/r1/manifest.json") == first
    expect agency.revision("06", 1) == "wind:06 rain:00 temperature:-"
    expect agency.revision("06", 2) == "wind:06 rain:00 temperature:06"
    expect agency.revision("06", 3) == "wind:06 rain:06 temperature:06"
    expect agency.latest() == "06 r3"
  })
}

test "a late piece is published after the lender is cleared out, or the clock goes back"
    with scenarios {
  with_agency(() => {
    agency.publish_partial()
    scenarios.remove_file("shared/2027-01-07T18Z/run-2027-01-07T00Z/pieces/rain")
    agency.set_clock("07:00")
    _ = agency.deposit("temperature", "06")
    expect agency.revision("06", 2) == "wind:06 rain:00 temperature:06"
  })
}

test "a revision shares an unchanged file, or copies it if a hard link is refused" with scenarios {
  with_agency(() => {
    agency.publish_partial()
    refusal: system.FsError? = each(none, :denied, :unsupported)
    if refusal is some(reason) { FileControl.link_in.answer_next(:failed(reason)) }
    _ = agency.deposit("temperature", "06")
    expect agency.revision("06", 2) == "wind:06 rain:00 temperature:06"

    is_shared = scenarios.main_host().run_function(
      () => io.is_same_file(
        "public/2027-01-07T18Z/run-2027-01-07T06Z/r1/pieces/wind",
        "public/2027-01-07T18Z/run-2027-01-07T06Z/r2/pieces/wind",
      )
    )

    expect is_shared == (refusal is none)
  })
}

test "revisions go on past the tenth, though r10 is listed before r9" with scenarios {
  with_agency(() => {
    pieces = List.filled_by(11, at => Piece { name: "level{at}", rule: :omit })
    write_file("shared/policy.json", json.encode(Policy {
      run_hours: [0],
      deadline_minutes: 0,
      pieces,
    }))

    for at, piece in pieces {
      _ = agency.deposit(piece.name, "00")
      expect agency.latest() == "00 r{at + 1}"
    }

    expect agency.revision("00", 11) == pieces.map(piece => "{piece.name}:00").join(" ")
  })
}
