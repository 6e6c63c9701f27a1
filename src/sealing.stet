// Decides when an edition is sealed, and what each of its revisions holds.
import ./policy { Edition, Piece, PieceName, Terms }
import ./versioning { Deposit, Notice, Version, is_condemned, was_withdrawn }

pub type Status = fresh | borrowed | omitted
pub type RevisionNumber = Int where it >= 1

// `statuses` and `versions` have an item for each of the pieces in `terms`, in the same order.
pub type Revision {
  pub readonly terms: Terms,
  pub readonly number: RevisionNumber,
  pub readonly statuses: List<Status>,
  pub readonly versions: List<Version?>,
}
  // Every piece is accounted for, in a way that its rule permits.
  claim @statuses.size == @terms.pieces.size
  claim every at in 0..@statuses.size {
    match @statuses[at] {
      :fresh => true
      :borrowed => @terms.pieces[at].rule is :borrow | :borrow_or_omit
      :omitted => @terms.pieces[at].rule is :omit | :borrow_or_omit
    }
  }

  claim if @statuses.has(:borrowed) { @terms.previous_run is not none }

  // Each piece that's there has a version.
  claim @versions.size == @statuses.size
  claim every at in 0..@statuses.size { (@versions[at] is none) == (@statuses[at] == :omitted) }

  // An old forecast is never passed off as a new one.
  claim @statuses.has(:fresh)

// Returns the deposit that fills this position, or none if that piece is omitted.
pub fn Revision.source(self, at: Int) -> Deposit? {
  require 0 <= at < @statuses.size

  claim (result is none) == (@statuses[at] == :omitted)
  claim if result is some(deposit) {
    deposit.name == @terms.pieces[at].name
      and deposit.version == @versions[at]
      and deposit.edition.forecast_time == @terms.edition.forecast_time
      and if @statuses[at] == :fresh {
        deposit.edition.run == @terms.edition.run
      } else {
        @terms.previous_run == deposit.edition.run
      }
  }

  version = try @versions[at]
  run = if @statuses[at] == :fresh { @terms.edition.run } else { try @terms.previous_run }
  Deposit { edition: Edition { ..@terms.edition, run }, name: @terms.pieces[at].name, version }
}

fn Revision.sources(self) -> List<Deposit?> { List.filled_by(@statuses.size, at => @source(at)) }

// As text, it looks like "revision 1 (borrowed rain; omitted temperature)".
pub Revision is Shown {
  fn text(self) -> Text {
    gaps = [Status.borrowed, Status.omitted].filter_map(status => @gap(status))
    "revision {@number} ({if gaps.is_empty() { "complete" } else { gaps.join("; ") }})"
  }
}

fn Revision.gap(self, status: Status) -> Text? {
  var names = List<Text>()
  for at, piece in @terms.pieces {
    if @statuses[at] == status { names.push(piece.name) }
  }

  if names.is_empty() { none } else { "{status.name} {names.join(", ")}" }
}

// Returns revision 1, or none if the edition can't be sealed yet.
pub fn first_revision(terms: Terms, deposits: [Deposit], now: Moment) -> Revision? {
  claim (result is not none) == can_be_sealed(terms, deposits, now < terms.deadline)
  claim if result is some(first) {
    first.terms == terms and first.number == 1 and every at in 0..terms.pieces.size {
      is_best(first.statuses[at], terms, terms.pieces[at], deposits)
    }
  }

  // It holds just the versions that it was given.
  claim if result is some(first) {
    every at in 0..terms.pieces.size {
      if first.source(at) is some(held) { deposits.has(held) }
    }
  }

  seal(terms, 1, deposits, now)
}

fn seal(terms: Terms, number: RevisionNumber, deposits: [Deposit], now: Moment) -> Revision? {
  claim (result is not none) == can_be_sealed(terms, deposits, now < terms.deadline)
  claim if result is some(made) {
    made.terms == terms and made.number == number and every at in 0..terms.pieces.size {
      is_best(made.statuses[at], terms, terms.pieces[at], deposits)
    }
  }

  claim if result is some(made) {
    every at in 0..terms.pieces.size {
      if made.source(at) is some(held) { deposits.has(held) }
    }
  }

  if terms.pieces.any(piece => is_awaited(terms, piece, deposits, now)) { return none }
  statuses = terms.pieces.map(piece => best_status(terms, piece, deposits))
  if not statuses.has(:fresh) { return none }
  versions = terms.pieces.map(piece => best_source(terms, piece, deposits)?.version)
  Revision { terms, number, statuses, versions }
}

// Returns the revision that follows this one. It's none if nothing has changed, or if this one
// holds a bad version and the edition can't be sealed without it. `deposits` are the versions in
// force.
pub fn Revision.next(self, deposits: [Deposit], notices: [Notice], now: Moment) -> Revision? {
  proved require every deposit in deposits { not is_condemned(deposit, notices) }

  claim if is_sound(self, notices) {
    (result is not none) == any at in 0..@statuses.size {
      (@statuses[at] != :fresh and has_arrived(@terms, @terms.pieces[at], deposits))
        or (@statuses[at] == :omitted and can_be_borrowed(@terms, @terms.pieces[at], deposits))
    }
  } else {
    (result is not none) == can_be_sealed(
      @terms,
      @choices(deposits, notices),
      now < @terms.deadline and every status in @statuses { status == :fresh },
    )
  }

  claim if result is some(next) {
    next.terms == @terms
      and next.number == @number + 1
      and (next.statuses != @statuses or not is_sound(self, notices))
  }

  // A piece is the best that's been deposited, unless what's published is at least as good.
  claim if result is some(next) {
    every at, status in next.statuses {
      is_best(status, @terms, @terms.pieces[at], deposits)
        or (status == @statuses[at] and status == :fresh)
        or (status == @statuses[at]
          and status == :borrowed
          and not has_arrived(@terms, @terms.pieces[at], deposits))
    }
  }

  // Only through a withdrawal do readers lose a piece or get a staler one, even if the shared
  // folder has lost it.
  claim if result is some(next) {
    every at, status in @statuses {
      if @source(at) is some(held) and not was_withdrawn(held, notices) {
        (if status == :fresh { next.statuses[at] == :fresh })
          and (if status == :borrowed { next.statuses[at] != :omitted })
      }
    }
  }

  // A bad version is never carried on.
  claim if result is some(next) { is_sound(next, notices) }

  next = try seal(@terms, @number + 1, @choices(deposits, notices), @judged_at(now))
  if next.statuses == @statuses and not @holds_bad(notices) { none } else { next }
}

// Returns the names of the pieces that a suspended edition is waiting for.
pub fn Revision.awaited(self, deposits: [Deposit], notices: [Notice], now: Moment) -> List<Text> {
  awaited(@terms, @choices(deposits, notices), @judged_at(now))
}

// Returns what the next revision can be made of. This one's pieces come first, in the versions now
// in force, so that none is dropped because the shared folder has lost it.
fn Revision.choices(self, deposits: [Deposit], notices: [Notice]) -> List<Deposit> {
  claim every choice in result { deposits.has(choice) or not is_condemned(choice, notices) }
  claim every at, piece in @terms.pieces {
    has_arrived(@terms, piece, result)
      == (has_arrived(@terms, piece, deposits)
        or (@statuses[at] == :fresh and is_kept(self, at, notices)))
  }

  claim every at, piece in @terms.pieces {
    can_be_borrowed(@terms, piece, result)
      == (can_be_borrowed(@terms, piece, deposits)
        or (@statuses[at] == :borrowed and is_kept(self, at, notices)))
  }

  @sources().filter_map(held => held?.or_replacement(notices)) + deposits
}

// A partial revision shows that the deadline has passed, so a machine whose clock is behind can't
// hold the next one back.
fn Revision.judged_at(self, now: Moment) -> Moment {
  if @statuses.all(status => status == :fresh) { now } else { @terms.deadline }
}

pub fn Revision.holds_bad(self, notices: [Notice]) -> Bool {
  claim result == not is_sound(self, notices)

  @sources().any(source => source is some(held) and held.is_bad(notices))
}

// Rebuilds a revision that was published. Returns none if it couldn't have been, on these terms.
pub fn restore(
  terms: Terms,
  number: RevisionNumber,
  statuses: [Status],
  versions: [Version?],
) -> Revision? {
  claim if result is some(restored) {
    restored.terms == terms
      and restored.number == number
      and restored.statuses == statuses
      and restored.versions == versions
  }

  claim every published: Revision {
    if published.terms == terms
        and published.statuses == statuses
        and published.versions == versions {
      result is not none
    }
  }

  if statuses.size != terms.pieces.size or not statuses.has(:fresh) { return none }
  if versions.size != statuses.size { return none }
  if statuses.has(:borrowed) and terms.previous_run is none { return none }
  for at, piece in terms.pieces {
    if statuses[at] == :borrowed and not piece.rule.may_borrow { return none }
    if statuses[at] == :omitted and not piece.rule.may_omit { return none }
    if (statuses[at] == :omitted) != (versions[at] is none) { return none }
  }

  Revision { terms, number, statuses, versions }
}

// Returns the names of the pieces that an unsealed edition is waiting for.
pub fn awaited(terms: Terms, deposits: [Deposit], now: Moment) -> List<Text> {
  names = terms.pieces.filter(piece => is_awaited(terms, piece, deposits, now))
  names.map(piece => piece.name)
}

// Whether a revision that was made of these deposits would hold a bad version.
pub fn would_hold_bad(terms: Terms, deposits: [Deposit], notices: [Notice]) -> Bool {
  terms.pieces.any(
    piece => best_source(terms, piece, deposits) is some(held) and held.is_bad(notices)
  )
}

fn is_awaited(terms: Terms, piece: Piece, deposits: [Deposit], now: Moment) -> Bool {
  match best_status(terms, piece, deposits) {
    :fresh => false
    :borrowed => now < terms.deadline
    :omitted => now < terms.deadline or not piece.rule.may_omit
  }
}

fn best_status(terms: Terms, piece: Piece, deposits: [Deposit]) -> Status {
  source = best_source(terms, piece, deposits) else return :omitted
  if source.edition == terms.edition { :fresh } else { :borrowed }
}

// Returns the edition's own deposit of this piece, or else the one that may stand in for it.
fn best_source(terms: Terms, piece: Piece, deposits: [Deposit]) -> Deposit? {
  if find(terms.edition, piece, deposits) is some(own) { return own }
  if not piece.rule.may_borrow { return none }
  find(Edition { ..terms.edition, run: try terms.previous_run }, piece, deposits)
}

fn find(edition: Edition, piece: Piece, deposits: [Deposit]) -> Deposit? {
  deposits.first_where(deposit => deposit.edition == edition and deposit.name == piece.name)
}

// From the deadline on, a waived piece holds nothing up. Every other piece is waited for as it was.
pub proof fn waiver_ends_the_wait(
  terms: Terms,
  waived: [PieceName],
  deposits: [Deposit],
  now: Moment,
) {
  claim (first_revision(terms.waiving(waived), deposits, now) is not none)
    == if now < terms.deadline {
      every piece in terms.pieces { has_arrived(terms, piece, deposits) }
    } else {
      (any piece in terms.pieces { has_arrived(terms, piece, deposits) })
        and every piece in terms.pieces {
          is_covered(terms, piece, deposits) or (waived.has(piece.name) and piece.rule != :required)
        }
    }
}

// A waiver costs readers no piece that they could have had without it, and no required one.
pub proof fn waiver_keeps_nothing_out(
  terms: Terms,
  waived: [PieceName],
  deposits: [Deposit],
  now: Moment,
) {
  claim if first_revision(terms.waiving(waived), deposits, now) is some(first) {
    every at, piece in terms.pieces {
      is_best(first.statuses[at], terms, piece, deposits)
        and if piece.rule == :required { first.statuses[at] == :fresh }
    }
  }
}

// The same holds of every later revision.
pub proof fn waiver_keeps_nothing_out_later(
  terms: Terms,
  waived: [PieceName],
  earlier: Revision,
  deposits: [Deposit],
  notices: [Notice],
  now: Moment,
) {
  require earlier.terms == terms.waiving(waived)
  require every deposit in deposits { not is_condemned(deposit, notices) }

  claim if earlier.next(deposits, notices, now) is some(next) {
    every at, piece in terms.pieces {
      (if piece.rule == :required or has_arrived(terms, piece, deposits) {
        next.statuses[at] == :fresh
      }) and if can_be_borrowed(terms, piece, deposits) { next.statuses[at] != :omitted }
    }
  }
}

// Whether the revision holds no bad version.
pub spec fn is_sound(revision: Revision, notices: [Notice]) -> Bool {
  every at in 0..revision.statuses.size {
    if revision.source(at) is some(held) { not is_condemned(held, notices) }
  }
}

// The claims' terms, which are written from the spec and call none of the code above.

// Before the deadline it takes every piece. After that, it takes all that can't be done without.
spec fn can_be_sealed(terms: Terms, deposits: [Deposit], is_early: Bool) -> Bool {
  if is_early {
    every piece in terms.pieces { has_arrived(terms, piece, deposits) }
  } else {
    (any piece in terms.pieces { has_arrived(terms, piece, deposits) })
      and every piece in terms.pieces { is_covered(terms, piece, deposits) }
  }
}

// Whether the piece at this position still has a version in force.
spec fn is_kept(revision: Revision, at: Int, notices: [Notice]) -> Bool {
  0 <= at < revision.statuses.size
    and revision.source(at) is some(held)
    and held.or_replacement(notices) is not none
}

spec fn has_arrived(terms: Terms, piece: Piece, deposits: [Deposit]) -> Bool {
  any deposit in deposits {
    deposit.name == piece.name and deposit.edition == terms.edition
  }
}

spec fn can_be_borrowed(terms: Terms, piece: Piece, deposits: [Deposit]) -> Bool {
  piece.rule is :borrow | :borrow_or_omit and any deposit in deposits {
    deposit.name == piece.name
      and deposit.edition.forecast_time == terms.edition.forecast_time
      and terms.previous_run == deposit.edition.run
  }
}

spec fn is_covered(terms: Terms, piece: Piece, deposits: [Deposit]) -> Bool {
  has_arrived(terms, piece, deposits)
    or can_be_borrowed(terms, piece, deposits)
    or piece.rule is :omit | :borrow_or_omit
}

spec fn is_best(status: Status, terms: Terms, piece: Piece, deposits: [Deposit]) -> Bool {
  match status {
    :fresh => has_arrived(terms, piece, deposits)
    :borrowed => not has_arrived(terms, piece, deposits) and can_be_borrowed(terms, piece, deposits)
    :omitted => {
      not has_arrived(terms, piece, deposits) and not can_be_borrowed(terms, piece, deposits)
    }
  }
}
