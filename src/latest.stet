// Decides which revision is a forecast time's latest.
import ./hours { Hour }
import ./sealing { RevisionNumber }

// One of a forecast time's revisions. They're ordered by run, and then by number.
pub data Address { run: Hour, number: RevisionNumber }

pub Address is Ordered

// This is the revision's folder, relative to the forecast time's.
pub Address is Shown {
  fn text(self) -> Text { "run-{@run}/r{@number}" }
}

pub fn parse(text: Str) -> Address? {
  (run, revision) = (try text.strip_prefix("run-")).cut('/')
  Address { run: try hours.parse(run), number: try parse_number(try revision) }
}

// Reads the name of a revision's folder, such as r2.
pub fn parse_number(name: Str) -> RevisionNumber? {
  number = try RevisionNumber.of(try (try name.strip_prefix("r")).to_int())
  if name == "r{number}" { number } else { none }
}

// Returns the revision that should become the latest, or none if `current` should stay.
pub fn successor(current: Address?, published: [Address]) -> Address? {
  claim if result is some(next) {
    published.has(next) and every other in published { not is_newer(other, next) }
  }

  claim if result is none {
    every other in published { current is some(kept) and not is_newer(other, kept) }
  }

  // Readers never go back, even if the current one has been taken out of the public folder.
  claim if result is some(next) and current is some(was) { is_newer(next, was) }

  newest = try published.max()
  if current is some(was) and was >= newest { none } else { newest }
}

pub spec fn is_newer(a: Address, b: Address) -> Bool {
  a.run.number > b.run.number or (a.run.number == b.run.number and a.number > b.number)
}
