import ./samples { edition }

fn rain(version: Version, run: Str = "2027-01-07T06Z") -> Deposit {
  Deposit { edition: edition("2027-01-07T18Z", run), name: "rain", version }
}

test "a correction puts the next version in force, and a withdrawal leaves none" {
  notices = [
    rain(1).notice(:corrected, "units"),
    rain(2).notice(:withdrawn, "gaps"),
    rain(2).notice(:corrected, "rerun"),
  ]

  (count, current): (Int, Deposit?) = each((0, rain(1)), (1, rain(2)), (2, none), (3, rain(3)))
  expect rain(1).or_replacement(notices[..count]) == current
  expect rain(2).is_bad(notices[..count]) == (count >= 2)
}

test "a notice doesn't touch another piece, or another run's" {
  other = each(rain(1, "2027-01-07T00Z"), Deposit { ..rain(1), name: "wind" })
  expect other.or_replacement([rain(1).notice(each(Action.all), "units")]) == other
}
