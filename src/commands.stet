// What each command does. Nothing is printed here, so a slow or closed output can't hold the lock
// or stop a publication.
//
// The four commands that name a piece make their checks twice. The first time is before the turn,
// since taking one makes a folder and a lock file, and a refusal should leave nothing behind. The
// second time is the one that counts, since the policy, the notices or the folders may have changed
// during the wait.
import file_details
import io
import ./desk { Desk }
import ./hours { Hour }
import ./pairing
import ./policy { Refusal, Rule, Terms }
import ./public { Public }
import ./report { Report }
import ./retirement
import ./settling { settle_all }
import ./shelf { Shelf }
import ./versioning { Deposit, Notice, PieceId, Reason }

pub fn deposit(desk: Desk, piece: PieceId, file: Path, wait: Duration, edit report: Report) {
  // Whoever stores a piece goes on to publish what it completes.
  claim if succeeds {
    any Desk.durable_notices returned known {
      piece.in_force(known) is some(compared) and Shelf.put(_, _, compared, _, _) returned _
    }
  }

  claim after Shelf.put returned _ { settle_all called }
  claim before settle_all(_, held, _, _) { held.forecast_time == piece.edition.forecast_time }

  // Nothing is saved for bytes that aren't those that readers have.
  claim before Shelf.start_edition { last Public.has_other_bytes_ignoring_damage returned false }
  claim before Shelf.put(_, _, stored) {
    last Public.has_other_bytes_ignoring_damage(_, stored) returned false
  }

  _ = terms_for(desk, piece)
  (source, seen) = open_source(file)

  // This check may read the whole file. If the shelf has the piece, the turn's folder is there
  // already, so a refusal can wait for the turn, and a repeat doesn't pay for two checksums.
  if not desk.shelf.has(piece.first()) {
    _ = version_for(desk, piece, source, desk.notices(piece.edition.forecast_time))
  }

  turn = desk.take_turn(piece.edition, wait)
  current = version_for(desk, piece, source, desk.durable_notices(turn))
  desk.shelf.start_edition(turn, terms_for(desk, piece))
  is_new = desk.shelf.put(turn, current, source, seen)
  report.say(piece.edition, "{if is_new { "deposited" } else { "already has" }} {piece.name}")
  settle_all(desk, turn, edit report, found => found.is_news_for(piece.edition))
}

pub fn correct(
  desk: Desk,
  piece: PieceId,
  file: Path,
  reason: Reason,
  wait: Duration,
  edit report: Report,
) {
  // Even a repeat goes on to publish, since the first try may have crashed.
  claim if succeeds {
    settle_all returned _
      and (Shelf.correct(_, _, piece) returned _
        or (Desk.has_bytes(_, piece) returned true and Shelf.store never called))
  }

  claim after Shelf.correct returned _ { settle_all called }
  claim before settle_all(_, held) { held.forecast_time == piece.edition.forecast_time }

  check_deposited(desk, piece)
  (source, seen) = open_source(file)

  turn = desk.take_turn(piece.edition, wait)
  check_deposited(desk, piece)
  notices = desk.durable_notices(turn)
  news = if desk.has_bytes(piece, source, notices) {
    "already has {piece.name}"
  } else {
    stored = desk.shelf.correct(turn, piece, source, seen, reason, notices)
    "corrected {piece.name} to version {stored.version}"
  }

  report.say(piece.edition, news)
  settle_all(desk, turn, edit report, found => found.is_news_for_correction(piece.edition, desk))
  pairing.tie_if_published(desk.shelf, desk.public, turn)
}

pub fn withdraw(desk: Desk, piece: PieceId, reason: Reason, wait: Duration, edit report: Report) {
  // The version in force gets a notice, and nothing else does.
  claim before Shelf.add_notice(_, _, earlier, notice) {
    last Desk.durable_notices returned known
      and earlier == known
      and piece.in_force(known) is some(bad)
      and notice == bad.notice(:withdrawn, reason)
  }

  claim before settle_all(_, held) {
    held.forecast_time == piece.edition.forecast_time
      and last Desk.durable_notices returned known
      and (piece.in_force(known) is none or Shelf.add_notice returned _)
  }

  claim if succeeds { settle_all returned _ }

  check_deposited(desk, piece)

  turn = desk.take_turn(piece.edition, wait)
  check_deposited(desk, piece)
  notices = desk.durable_notices(turn)
  if piece.in_force(notices) is some(current) {
    desk.shelf.add_notice(turn, notices, current.notice(:withdrawn, reason))
    report.say(piece.edition, "withdrew {piece.name}")
  } else {
    report.say(piece.edition, "already withdrew {piece.name}")
  }

  settle_all(desk, turn, edit report, found => found.is_news_for_withdrawal(piece.edition, desk))
  pairing.tie_if_published(desk.shelf, desk.public, turn)
}

pub fn waive(desk: Desk, piece: PieceId, wait: Duration, edit report: Report) {
  // Only a waiver that can be granted is saved.
  claim before Shelf.add_waiver(_, _, waived) {
    waived == piece
      and last Shelf.binding_terms(_, piece.edition) returned found
      and found is some(terms)
      and any listed in terms.pieces { listed.name == piece.name and listed.rule != :required }
  }

  claim before settle_all(_, held) {
    held.forecast_time == piece.edition.forecast_time and Shelf.add_waiver returned _
  }

  claim if succeeds { settle_all returned _ }

  _ = rule_to_waive(desk, piece)

  turn = desk.take_turn(piece.edition, wait)
  rule = rule_to_waive(desk, piece)

  // Even a repeat is saved, since the first try may have been killed before it was durable.
  desk.shelf.add_waiver(turn, piece)
  verb = if rule.may_omit { "already waived" } else { "waived" }
  report.say(piece.edition, "{verb} {piece.name}")
  settle_all(desk, turn, edit report, found => found.is_news_for(piece.edition))
}

fn rule_to_waive(desk: Desk, piece: PieceId) -> Rule {
  terms = desk.shelf.binding_terms(piece.edition) else fail Refusal.unstarted_edition
  terms.rule_to_waive(piece.name)
}

fn check_deposited(desk: Desk, piece: PieceId) {
  if not desk.was_deposited(piece) { fail Refusal.never_deposited }
}

fn open_source(file: Path) -> (io.File, io.Stat) {
  source = file_details.open_regular_file(file)
  seen = source.stat()
  if seen.size == 0 { fail Refusal.empty_piece }
  (source, seen)
}

// Returns the version that a deposit of `source` counts as. Readers may have that version even if
// the shared folder doesn't.
fn version_for(desk: Desk, piece: PieceId, source: io.File, notices: [Notice]) -> Deposit {
  current = piece.in_force(notices) else fail Refusal.withdrawn_piece
  if desk.public.has_other_bytes_ignoring_damage(current, source) { fail Refusal.other_contents }
  current
}

fn terms_for(desk: Desk, piece: PieceId) -> Terms {
  terms = desk.shelf.binding_terms(piece.edition) else desk.starting_terms(piece.edition)
  if not terms.has_piece(piece.name) { fail Refusal.unknown_piece }
  terms
}

pub fn seal(desk: Desk, only: Hour?, wait: Duration, edit report: Report) {
  // Unless a problem is reported, every forecast time that was asked for has been settled or
  // retired.
  claim if succeeds and report.problems.size == old report.problems.size {
    last Shelf.forecast_times returned listed and every hour in listed {
      if only is none or only == hour {
        Desk.take_turn_unless_retired(_, hour) returned none
          or any settle_all(_, turn, _, _) returned _ { turn.forecast_time == hour }
      }
    }
  }

  for forecast_time in forecast_times(desk.shelf, only) {
    report.attempt((edit notes) => {
      turn = desk.take_turn_to_seal(forecast_time, wait) else return
      settle_all(desk, turn, edit notes, found => found.is_publication())
    })
  }
}

pub fn retire(desk: Desk, forecast_time: Hour, wait: Duration, edit report: Report) {
  claim never uses Desk.settle
  claim never uses Public.point_latest

  retirement.retire(desk, forecast_time, wait)
  report.lines.push("{forecast_time}: retired")
}

// This takes no lock and changes nothing, so it answers even while another invocation is stuck.
pub fn status(desk: Desk, only: Hour?, edit report: Report) {
  claim never uses files except [files.read]

  for forecast_time in forecast_times(desk.shelf, only) {
    report.attempt((edit notes) => status_of(desk, forecast_time, edit notes))
  }
}

fn status_of(desk: Desk, forecast_time: Hour, edit report: Report) {
  latest = desk.public.latest(forecast_time)
  for edition in desk.shelf.editions(forecast_time) {
    report.attempt((edit notes) => {
      terms = desk.shelf.terms(edition) else return
      notes.say_status(terms, desk.state_without_turn(terms), latest?.run == edition.run)
    })
  }
}

fn forecast_times(shelf: Shelf, only: Hour?) -> List<Hour> {
  shelf.forecast_times().filter(hour => only is none or only == hour)
}
