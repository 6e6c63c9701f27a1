import ./policy { PieceName }
import ./samples { edition }

fn deposits_of(
  run: Str,
  names: [PieceName],
  forecast_time: Str = "2027-01-07T18Z",
) -> List<Deposit> {
  names.map(name => Deposit { edition: edition(forecast_time, run), name, version: 1 })
}

fn own(names: [PieceName]) -> List<Deposit> { deposits_of("2027-01-07T06Z", names) }
fn previous(names: [PieceName]) -> List<Deposit> { deposits_of("2027-01-07T00Z", names) }

// Returns the statuses of wind, rain and temperature, this long after the deadline.
fn sealed(deposits: [Deposit], lateness: Duration) -> List<Status>? {
  terms = samples.terms()
  first_revision(terms, deposits, terms.deadline + lateness)?.statuses
}

test "before the deadline, only a whole edition is sealed" {
  expect sealed(own(["temperature", "wind", "rain"]), -1h) == [:fresh, :fresh, :fresh]
  expect sealed(own(["wind", "rain"]) + previous(["temperature"]), -1us) is none
}

test "from the deadline on, a piece is borrowed if it can be, and otherwise omitted" {
  expect sealed(own(["wind"]) + previous(["rain"]), 0s) == [:fresh, :borrowed, :omitted]
  expect sealed(own(["wind", "rain"]) + previous(["rain", "temperature"]), 0s)
    == [:fresh, :fresh, :borrowed]
}

test "a required piece is waited for, however late it is" {
  deposits = own(["rain"]) + previous(["wind", "rain", "temperature"])
  expect sealed(deposits, 1000h) is none

  terms = samples.terms()
  expect awaited(terms, deposits, terms.deadline) == ["wind"]
  expect awaited(terms, deposits, terms.deadline - 1s) == ["wind", "temperature"]
}

test "nothing is borrowed from another forecast time, or from any run but the previous one" {
  (run, forecast_time) = each(
    ("2027-01-07T00Z", "2027-01-07T12Z"),  // This has the same lead time.
    ("2027-01-06T18Z", "2027-01-07T18Z"),
    ("2027-01-07T12Z", "2027-01-07T18Z"),
  )

  expect sealed(own(["wind"]) + deposits_of(run, ["rain"], forecast_time), 1h) is none
}

test "an edition with nothing of its own isn't sealed" {
  terms = samples.terms(samples.policy_json.replace("required", "borrow"))
  expect first_revision(terms, previous(["wind", "rain"]), terms.deadline) is none
}

fn partial() -> Revision {
  restore(samples.terms(), 1, [:fresh, :borrowed, :omitted], [1, 1, none])
    else panic("that's permitted")
}

fn after_partial(deposits: [Deposit], notices: [Notice] = []) -> Revision? {
  partial().next(deposits, notices, samples.terms().deadline - 1h)  // The clock is behind.
}

test "a late piece makes the next revision, and nothing else does" {
  deposits = own(["wind"]) + previous(["wind", "rain"])
  expect after_partial(deposits) is none
  expect after_partial(deposits + own(["rain"]))?.statuses == [:fresh, :fresh, :omitted]
  expect after_partial(deposits + own(["rain"]))?.number == 2
  expect after_partial(deposits + previous(["temperature"]))?.statuses
    == [:fresh, :borrowed, :borrowed]
}

test "a revision keeps the pieces that the shared folder has lost" {
  expect after_partial([]) is none
  expect after_partial(own(["temperature"]))?.statuses == [:fresh, :borrowed, :fresh]
}

test "a revision that breaks its terms isn't restored" {
  expect restore(samples.terms(), 1, [:borrowed, :fresh, :fresh], [1, 1, 1]) is none
  expect restore(samples.terms(), 1, [:fresh, :omitted, :fresh], [1, none, 1]) is none
  expect restore(samples.terms(), 1, [:fresh, :fresh], [1, 1]) is none
  expect restore(samples.terms(), 1, [:fresh, :fresh, :fresh], [1, 1]) is none
  expect restore(samples.terms(), 1, [:fresh, :fresh, :fresh], [1, 1, none]) is none
  expect restore(samples.terms(), 1, [:fresh, :fresh, :omitted], [1, 1, 1]) is none
}

test "a correction replaces a borrowed version, even if the shared folder has lost its file" {
  next = after_partial([], [previous(["rain"])[0].notice(:corrected, "units")])
  expect next?.statuses == [:fresh, :borrowed, :omitted] and next?.versions == [1, 2, none]
  expect after_partial([], [previous(["wind"])[0].notice(:corrected, "units")]) is none
}

test "a withdrawn piece is waited for until the deadline, and then follows its rule" {
  terms = samples.terms()
  whole = restore(terms, 1, [:fresh, :fresh, :fresh], [1, 1, 1]) else panic("that's permitted")
  (name, lent, statuses): (PieceName, List<PieceName>, List<Status>?) = each(
    ("wind", ["wind"], none),
    ("rain", [], none),
    ("rain", ["rain"], [:fresh, :borrowed, :fresh]),
    ("temperature", [], [:fresh, :fresh, :omitted]),
  )

  notices = [own([name])[0].notice(:withdrawn, "gaps")]
  expect whole.holds_bad(notices)
  expect whole.next(previous(lent), notices, terms.deadline - 1us) is none
  expect whole.awaited(previous(lent), notices, terms.deadline - 1us) == [name]
  expect whole.next(previous(lent), notices, terms.deadline)?.statuses == statuses
}

test "a waived piece is waited for until the deadline, and then omitted unless it can be borrowed" {
  terms = samples.terms().waiving(["rain"])
  deposits = own(["wind", "temperature"])
  expect awaited(terms, deposits, terms.deadline - 1us) == ["rain"]
  expect first_revision(terms, deposits, terms.deadline)?.statuses == [:fresh, :omitted, :fresh]
  expect first_revision(terms, deposits + previous(["rain"]), terms.deadline)?.statuses
    == [:fresh, :borrowed, :fresh]
}

test "a waiver does nothing for a required piece, or for any piece but its own" {
  terms = samples.terms()
  expect terms.waiving([]) == terms
  expect terms.waiving(["wind", "temperature", "snow"]) == terms
}
