// What each command does. Nothing is printed here, so a slow or closed output can't hold the lock
// or stop a publication.
import file_details
import io
import time
import ./desk { Desk, State }
import ./hours { Hour }
import ./layout { BadFile }
import ./pairing
import ./policy { Edition, Refusal, Rule, Terms }
import ./public { Public }
import ./retirement
import ./shelf { Shelf, Turn }
import ./versioning { Action, Deposit, Notice, PieceId, Reason }

// What a command has to say on standard output, and on standard error.
pub data Report { lines: List<Text> = [], problems: List<Text> = [] }

fn Report.say(edit self, edition: Edition, news: Str) { @lines.push("{edition}: {news}") }

// Notes a failure and goes on, so that trouble with one edition doesn't hold up the others.
fn Report.attempt(edit self, work: fn(edit Report) fails io.Error | BadFile) {
  work(edit self) catch e {
    @problems.push(match e {
      BadFile(file) => "{file}"
      io.Error(error) => error.unquoted()
    })
  }
}

pub fn deposit(desk: Desk, piece: PieceId, file: Path, wait: Duration, edit report: Report) {
  // Whoever stores a piece goes on to publish what it completes.
  claim if succeeds {
    any Desk.durable_notices returned known {
      piece.in_force(known) is some(compared) and Shelf.put(_, _, compared, _, _) returned _
    }
  }

  claim after Shelf.put returned _ { settle_all called }
  claim before settle_all(_, held, _, _) { held.forecast_time == piece.edition.forecast_time }

  // Nothing is saved for bytes that aren't those that readers have.
  claim before Shelf.start_edition { last Public.has_other_bytes_ignoring_damage returned false }
  claim before Shelf.put(_, _, stored) {
    last Public.has_other_bytes_ignoring_damage(_, stored) returned false
  }

  // These are checked before anything is made, so that a refusal leaves nothing behind.
  _ = terms_for(desk, piece)
  (source, seen) = open_source(file)
  if not desk.shelf.has(piece.first()) {
    _ = version_for(desk, piece, source, desk.notices(piece.edition.forecast_time))
  }

  turn = desk.take_turn(piece.edition, wait)
  current = version_for(desk, piece, source, desk.durable_notices(turn))
  desk.shelf.start_edition(turn, terms_for(desk, piece))
  is_new = desk.shelf.put(turn, current, source, seen)
  report.say(piece.edition, "{if is_new { "deposited" } else { "already has" }} {piece.name}")
  settle_all(desk, turn, piece.edition, edit report)
}

pub fn correct(
  desk: Desk,
  piece: PieceId,
  file: Path,
  reason: Reason,
  wait: Duration,
  edit report: Report,
) {
  // Even a repeat goes on to publish, since the first try may have crashed.
  claim if succeeds {
    settle_all returned _
      and (Shelf.correct(_, _, piece) returned _
        or (Desk.has_bytes(_, piece) returned true and Shelf.store never called))
  }

  claim after Shelf.correct returned _ { settle_all called }
  claim before settle_all(_, held) { held.forecast_time == piece.edition.forecast_time }

  check_deposited(desk, piece)
  (source, seen) = open_source(file)

  turn = desk.take_turn(piece.edition, wait)
  check_deposited(desk, piece)  // The forecast time may have just been retired.
  notices = desk.durable_notices(turn)
  news = if desk.has_bytes(piece, source, notices) {
    "already has {piece.name}"
  } else {
    stored = desk.shelf.correct(turn, piece, source, seen, reason, notices)
    "corrected {piece.name} to version {stored.version}"
  }

  report.say(piece.edition, news)
  settle_all(desk, turn, piece.edition, edit report, action: :corrected)
  pairing.tie_if_published(desk.shelf, desk.public, turn)
}

pub fn withdraw(desk: Desk, piece: PieceId, reason: Reason, wait: Duration, edit report: Report) {
  // The version in force gets a notice, and nothing else does.
  claim before Shelf.add_notice(_, _, earlier, notice) {
    last Desk.durable_notices returned known
      and earlier == known
      and piece.in_force(known) is some(bad)
      and notice == bad.notice(:withdrawn, reason)
  }

  claim before settle_all(_, held) {
    held.forecast_time == piece.edition.forecast_time
      and last Desk.durable_notices returned known
      and (piece.in_force(known) is none or Shelf.add_notice returned _)
  }

  claim if succeeds { settle_all returned _ }

  check_deposited(desk, piece)

  turn = desk.take_turn(piece.edition, wait)
  check_deposited(desk, piece)  // The forecast time may have just been retired.
  notices = desk.durable_notices(turn)
  if piece.in_force(notices) is some(current) {
    desk.shelf.add_notice(turn, notices, current.notice(:withdrawn, reason))
    report.say(piece.edition, "withdrew {piece.name}")
  } else {
    report.say(piece.edition, "already withdrew {piece.name}")
  }

  settle_all(desk, turn, piece.edition, edit report, action: :withdrawn)
  pairing.tie_if_published(desk.shelf, desk.public, turn)
}

pub fn waive(desk: Desk, piece: PieceId, wait: Duration, edit report: Report) {
  // Only a waiver that can be granted is saved.
  claim before Shelf.add_waiver(_, _, waived) {
    waived == piece
      and last Shelf.binding_terms(_, piece.edition) returned found
      and found is some(terms)
      and any listed in terms.pieces { listed.name == piece.name and listed.rule != :required }
  }

  claim before settle_all(_, held) {
    held.forecast_time == piece.edition.forecast_time and Shelf.add_waiver returned _
  }

  claim if succeeds { settle_all returned _ }

  _ = rule_to_waive(desk, piece)  // So that a refusal leaves nothing behind.

  turn = desk.take_turn(piece.edition, wait)
  rule = rule_to_waive(desk, piece)

  // Even a repeat is saved, since the first try may have been killed before it was durable.
  desk.shelf.add_waiver(turn, piece)
  verb = if rule.may_omit { "already waived" } else { "waived" }
  report.say(piece.edition, "{verb} {piece.name}")
  settle_all(desk, turn, piece.edition, edit report)
}

fn rule_to_waive(desk: Desk, piece: PieceId) -> Rule {
  terms = desk.shelf.binding_terms(piece.edition) else fail Refusal.unstarted_edition
  terms.rule_to_waive(piece.name)
}

fn check_deposited(desk: Desk, piece: PieceId) {
  if not desk.was_deposited(piece) { fail Refusal.never_deposited }
}

fn open_source(file: Path) -> (io.File, io.Stat) {
  source = file_details.open_regular_file(file)
  seen = source.stat()
  if seen.size == 0 { fail Refusal.empty_piece }
  (source, seen)
}

// Returns the version that a deposit of `source` counts as. Readers may have that version even if
// the shared folder doesn't.
fn version_for(desk: Desk, piece: PieceId, source: io.File, notices: [Notice]) -> Deposit {
  current = piece.in_force(notices) else fail Refusal.withdrawn_piece
  if desk.public.has_other_bytes_ignoring_damage(current, source) { fail Refusal.other_contents }
  current
}

fn terms_for(desk: Desk, piece: PieceId) -> Terms {
  terms = desk.shelf.binding_terms(piece.edition) else desk.starting_terms(piece.edition)
  if not terms.has_piece(piece.name) { fail Refusal.unknown_piece }
  terms
}

pub fn seal(desk: Desk, only: Hour?, wait: Duration, edit report: Report) {
  // Unless a problem is reported, every forecast time that was asked for has been settled or
  // retired.
  claim if succeeds and report.problems.size == old report.problems.size {
    last Shelf.forecast_times returned listed and every hour in listed {
      if only is none or only == hour {
        Desk.take_turn_unless_retired(_, hour) returned none
          or any settle_all(_, turn, _, _) returned _ { turn.forecast_time == hour }
      }
    }
  }

  for forecast_time in forecast_times(desk.shelf, only) {
    report.attempt((edit notes) => {
      turn = desk.take_turn_to_seal(forecast_time, wait) else return
      settle_all(desk, turn, none, edit notes)
    })
  }
}

pub fn retire(desk: Desk, forecast_time: Hour, wait: Duration, edit report: Report) {
  claim never uses Desk.settle
  claim never uses Public.point_latest

  retirement.retire(desk, forecast_time, wait)
  report.lines.push("{forecast_time}: retired")
}

// This takes no lock and changes nothing, so it answers even while another invocation is stuck.
pub fn status(desk: Desk, only: Hour?, edit report: Report) {
  claim never uses files except [files.read]

  for forecast_time in forecast_times(desk.shelf, only) {
    report.attempt((edit notes) => status_of(desk, forecast_time, edit notes))
  }
}

fn status_of(desk: Desk, forecast_time: Hour, edit report: Report) {
  latest = desk.public.latest(forecast_time)
  for edition in desk.shelf.editions(forecast_time) {
    report.attempt((edit notes) => {
      terms = desk.shelf.terms(edition) else return
      state = desk.state_without_turn(terms)
      var news = describe(state)
      if state is :waiting(_) | :suspended(_, _) {
        news += " (deadline {time.Timestamp.of(terms.deadline)})"
      }

      if latest is some(address) and address.run == edition.run { news += ", latest" }
      notes.say(edition, news)
    })
  }
}

fn forecast_times(shelf: Shelf, only: Hour?) -> List<Hour> {
  shelf.forecast_times().filter(hour => only is none or only == hour)
}

// Publishes what's due in every run, since a piece may be the one that the next run has to borrow.
// It reports each publication, and what holds up the `asked` edition. After an `action` it does
// that for an edition that readers are losing too, and after a withdrawal, for any suspended one.
fn settle_all(
  desk: Desk,
  turn: Turn,
  asked: Edition?,
  edit report: Report,
  action: Action? = none,
) {
  // Unless a problem is reported, every edition that's started or holds a bad version has been
  // settled.
  claim if succeeds and report.problems.size == old report.problems.size {
    last Desk.editions_to_settle(_, turn.forecast_time) returned listed
      and every edition in listed { was_settled(edition) }
  }

  // The link is looked at next, so it takes in all that was just published.
  claim if succeeds { Desk.settle_link called }
  claim if succeeds and report.problems.size == old report.problems.size {
    Desk.settle_link returned _
  }

  claim before Desk.settle { Desk.settle_link never called }

  // Readers are told of every notice, even if an edition or the link is in trouble.
  claim if succeeds {
    last Desk.durable_notices returned known and Public.post_notices(_, _, known) returned _
  }

  notices = desk.durable_notices(turn)
  editions = desk.editions_to_settle(turn.forecast_time, notices)
  for at, edition in editions {
    invariant if report.problems.size == old report.problems.size {
      every done in editions[..at] { was_settled(done) }
    }

    report.attempt(
      (edit notes) => settle_one(desk, turn, edition, notices, asked, action, edit notes)
    )
  }

  report.attempt((edit _notes) => desk.settle_link(turn, notices))
  report.attempt((edit _notes) => desk.shelf.keep_notices(turn, notices))

  // These come last, so that a reader who acts on one doesn't fetch the bad version again.
  // `Desk.has_just_gone_bad` relies on that order too.
  desk.public.post_notices(turn, notices)
}

fn settle_one(
  desk: Desk,
  turn: Turn,
  edition: Edition,
  notices: [Notice],
  asked: Edition?,
  action: Action?,
  edit report: Report,
) {
  claim if succeeds { was_settled(edition) }
  claim report.problems == old report.problems

  terms = desk.terms_to_settle(turn, edition, notices) else return
  var state = desk.settle(turn, terms)
  if state is :sealed(revision) {
    report.say(edition, "published {revision}")
    state = desk.settle(turn, terms)  // More pieces may have arrived since that was sealed.
  }

  match state {
    :due(revision) | :sealed(revision) => report.say(edition, "published {revision}")
    :waiting(_) => if asked == edition { report.say(edition, describe(state)) }
    :suspended(_, _) | :closed(_) => {
      is_news = asked == edition
        or (action == :withdrawn and state is :suspended(_, _))
        or (action is not none and desk.is_losing_link(edition, notices))
      if is_news { report.say(edition, describe(state)) }
    }
    :published(_) => {}
  }
}

fn describe(state: State) -> Text {
  match state {
    :waiting(names) => describe_wait(names)
    :suspended(_, names) => "suspended, {describe_wait(names)}"
    :due(revision) | :sealed(revision) => "{revision} is due"
    :published(revision) => "{revision}"
    :closed(number) => "closed, since revision {number} was removed from the public folder"
  }
}

fn describe_wait(names: [Text]) -> Text {
  "waiting for {if names.is_empty() { "a piece of its own" } else { names.join(", ") }}"
}

spec fn was_settled(edition: Edition) -> Bool {
  Desk.terms_to_settle(_, _, edition) returned none
    or any Desk.settle(_, _, terms) returned _ { terms.edition == edition }
}
