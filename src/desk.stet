// The shared folder and the public one, taken together. This file opens them, takes turns, and
// answers the questions that need both. Its parts find an edition's terms, publish what's due, and
// settle the latest link.
part desk/terms, desk/publishing, desk/link

import io
import ./access
import ./hours { Hour }
import ./layout { BadFile }
import ./manifest { Manifest }
import ./pairing
import ./policy { Edition, Refusal, Terms }
import ./public { Public }
import ./sealing { Revision, RevisionNumber, is_sound }
import ./shelf { Shelf, Turn }
import ./versioning { Deposit, Notice, PieceId }

pub type Desk { pub readonly shelf: Shelf, pub readonly public: Public }

pub fn Desk.open(shared: Path, public: Path) -> Desk {
  // There's no desk for the wrong public folder, and finding that out changes nothing.
  claim if succeeds { pairing.check returned _ }
  claim never uses files except [files.read, io.Folder.open_to_edit]

  desk = Desk { shelf: Shelf.open(shared), public: Public.open(public) }
  pairing.check(desk.shelf, desk.public)
  desk
}

// Takes a turn to change this edition. The first publication may come during the wait, so every
// kind of turn checks the folders again.
pub fn Desk.take_turn(self, edition: Edition, wait: Duration) -> Turn {
  claim if succeeds {
    after Shelf.lock returned _ { pairing.check returned _ }
  }

  // These come first, so that nothing is made if readers couldn't have it.
  @make_forecast_time_readable(edition.forecast_time)
  @make_edition_readable(edition)

  turn = @shelf.take_turn(edition.forecast_time, wait)
  pairing.check(@shelf, @public)
  turn
}

// Returns none if the forecast time has been retired.
pub fn Desk.take_turn_to_seal(self, forecast_time: Hour, wait: Duration) -> Turn? {
  turn = try @take_turn_unless_retired(forecast_time, wait)
  @make_forecast_time_readable(forecast_time)
  turn
}

// This makes nothing readable, since nothing is going to be built on it.
pub fn Desk.take_turn_to_retire(self, forecast_time: Hour, wait: Duration) -> Turn? {
  @take_turn_unless_retired(forecast_time, wait)
}

fn Desk.take_turn_unless_retired(self, forecast_time: Hour, wait: Duration) -> Turn? {
  claim if succeeds {
    after Shelf.lock returned _ { pairing.check returned _ }
  }

  claim if succeeds and result is some(held) { held.forecast_time == forecast_time }
  claim if succeeds and result is none {
    Shelf.take_turn_unless_retired(_, forecast_time) returned none
  }

  turn = @shelf.take_turn_unless_retired(forecast_time, wait)
  pairing.check(@shelf, @public)
  turn
}

fn Desk.make_forecast_time_readable(self, forecast_time: Hour) {
  access.make_forecast_time_readable(@shelf.root, forecast_time)
  access.make_forecast_time_readable(@public.root, forecast_time)
}

fn Desk.make_edition_readable(self, edition: Edition) {
  @shelf.make_edition_readable(edition)
  @public.make_edition_readable(edition)
}

// Either copy may have been cleared out or restored from a backup, which mustn't revive anything
// bad.
pub fn Desk.notices(self, forecast_time: Hour) -> List<Notice> {
  // Every notice in either copy counts, and no other. Those that readers have keep their places.
  claim if succeeds {
    last Shelf.notices(_, forecast_time) returned own
      and if Public.notices(_, forecast_time) failed _ {
        result == own and not own.is_empty()
      } else {
        last Public.notices(_, forecast_time) returned given
          and result.first_items(given.size) == given
          and every notice: Notice { result.has(notice) == (own.has(notice) or given.has(notice)) }
      }
  }

  kept = @shelf.notices(forecast_time)
  posted = @public.notices(forecast_time) catch BadFile(damage) {
    if kept.is_empty() { fail damage }
    return kept  // Posting these mends it.
  }

  versioning.merge(posted, kept)
}

// Returns the notices, having made sure that nothing that's built on them can outlast them.
pub fn Desk.durable_notices(self, turn: Turn) -> List<Notice> {
  notices = @notices(turn.forecast_time)
  if not notices.is_empty() { @shelf.make_notices_durable(turn) }
  notices
}

// A piece may still be published after its file has been cleared out of the shared folder.
pub fn Desk.was_deposited(self, piece: PieceId) -> Bool {
  first = piece.first()
  @shelf.has(first)
    or first.is_bad(@notices(piece.edition.forecast_time))
    or @public.any_last_manifest_lists(first)
}

// Whether these are the bytes in force, both in the shared folder and for readers.
pub fn Desk.has_bytes(self, piece: PieceId, source: io.File, notices: [Notice]) -> Bool {
  claim if succeeds and result {
    piece.in_force(notices) is some(compared)
      and Shelf.has_bytes(_, compared) returned true
      and Public.has_other_bytes_ignoring_damage(_, compared) returned false
  }

  current = piece.in_force(notices) else return false
  @shelf.has_bytes(current, source) and not @public.has_other_bytes_ignoring_damage(current, source)
}
