// Compares the shared folder with the public one, and publishes what's due.
//
// A revision is drafted, then sealed by saving its number as the edition's receipt, and then
// published by renaming the draft. So after a crash, a sealed revision's draft is either there to
// be renamed, or has been published. It's never made again.
import io
import ./access
import ./hours { Hour }
import ./layout { BadFile }
import ./manifest { Manifest }
import ./pairing
import ./policy { Edition, Refusal, Terms }
import ./public { Public }
import ./sealing { Revision, RevisionNumber, is_sound }
import ./shelf { Shelf, Turn }
import ./versioning { Deposit, Notice }

pub type Desk { pub readonly shelf: Shelf, pub readonly public: Public }

// Where an edition stands.
pub type State =
  | waiting(List<Text>)  // for these pieces, or if there are none, for any piece of its own
  | due(Revision)
  | sealed(Revision)  // Its publisher stopped before renaming the draft.
  | published(Revision)
  // This holds a bad version, and the next waits for these pieces.
  | suspended(Revision, List<Text>)
  | closed(RevisionNumber)  // This revision was published, and someone has removed it.

pub fn Desk.open(shared: Path, public: Path) -> Desk {
  // There's no desk for the wrong public folder, and finding that out changes nothing.
  claim if succeeds { pairing.check returned _ }
  claim never uses files except [files.read, io.Folder.open_to_edit]

  desk = Desk { shelf: Shelf.open(shared), public: Public.open(public) }
  pairing.check(desk.shelf, desk.public)
  desk
}

// Takes a turn to change this edition. The first publication may come during the wait, so every
// kind of turn checks the folders again.
pub fn Desk.take_turn(self, edition: Edition, wait: Duration) -> Turn {
  claim if succeeds {
    after Shelf.lock returned _ { pairing.check returned _ }
  }

  // These come first, so that nothing is made if readers couldn't have it.
  @make_forecast_time_readable(edition.forecast_time)
  @make_edition_readable(edition)

  turn = @shelf.take_turn(edition.forecast_time, wait)
  pairing.check(@shelf, @public)
  turn
}

// Returns none if the forecast time has been retired.
pub fn Desk.take_turn_to_seal(self, forecast_time: Hour, wait: Duration) -> Turn? {
  turn = try @take_turn_unless_retired(forecast_time, wait)
  @make_forecast_time_readable(forecast_time)
  turn
}

// This makes nothing readable, since nothing is going to be built on it.
pub fn Desk.take_turn_to_retire(self, forecast_time: Hour, wait: Duration) -> Turn? {
  @take_turn_unless_retired(forecast_time, wait)
}

fn Desk.take_turn_unless_retired(self, forecast_time: Hour, wait: Duration) -> Turn? {
  claim if succeeds {
    after Shelf.lock returned _ { pairing.check returned _ }
  }

  claim if succeeds and result is some(held) { held.forecast_time == forecast_time }
  claim if succeeds and result is none {
    Shelf.take_turn_unless_retired(_, forecast_time) returned none
  }

  turn = @shelf.take_turn_unless_retired(forecast_time, wait)
  pairing.check(@shelf, @public)
  turn
}

pub fn Desk.make_forecast_time_readable(self, forecast_time: Hour) {
  access.make_forecast_time_readable(@shelf.root, forecast_time)
  access.make_forecast_time_readable(@public.root, forecast_time)
}

fn Desk.make_edition_readable(self, edition: Edition) {
  @shelf.make_edition_readable(edition)
  @public.make_edition_readable(edition)
}

// Either copy may have been cleared out or restored from a backup, which mustn't revive anything
// bad.
pub fn Desk.notices(self, forecast_time: Hour) -> List<Notice> {
  // Every notice in either copy counts, and no other. Those that readers have keep their places.
  claim if succeeds {
    last Shelf.notices(_, forecast_time) returned own
      and if Public.notices(_, forecast_time) failed _ {
        result == own and not own.is_empty()
      } else {
        last Public.notices(_, forecast_time) returned given
          and result.first_items(given.size) == given
          and every notice: Notice { result.has(notice) == (own.has(notice) or given.has(notice)) }
      }
  }

  kept = @shelf.notices(forecast_time)
  posted = @public.notices(forecast_time) catch BadFile(damage) {
    if kept.is_empty() { fail damage }
    return kept  // Posting these mends it.
  }

  versioning.merge(posted, kept)
}

// A piece may still be published after its file has been cleared out of the shared folder.
pub fn Desk.was_deposited(self, piece: Deposit) -> Bool {
  @shelf.has(piece)
    or piece.is_bad(@notices(piece.edition.forecast_time))
    or @public.any_last_manifest_lists(piece)
}

// Whether these are the bytes in force, both in the shared folder and for readers.
pub fn Desk.has_bytes(self, piece: Deposit, source: io.File, notices: [Notice]) -> Bool {
  claim if succeeds and result {
    piece.in_force(notices) is some(compared)
      and Shelf.has_bytes(_, compared) returned true
      and Public.has_other_bytes_ignoring_damage(_, compared) returned false
  }

  current = piece.in_force(notices) else return false
  @shelf.has_bytes(current, source) and not @public.has_other_bytes_ignoring_damage(current, source)
}

// Returns the terms that an edition would be started on now. If it has been cleared out of the
// shared folder, it keeps the waivers that its last revision shows.
pub fn Desk.starting_terms(self, edition: Edition) -> Terms {
  @shelf.policy()
    .terms_for(edition, Clock.now())
    .waiving(@public.omissions_ignoring_damage(edition))
}

// Returns them newest first. One that's been cleared out only matters if a version is bad.
pub fn Desk.editions_to_settle(self, forecast_time: Hour, notices: [Notice]) -> List<Edition> {
  claim if succeeds {
    last Shelf.editions(_, forecast_time) returned kept
      and every edition in kept { result.has(edition) }
  }

  claim if succeeds and not notices.is_empty() {
    last Public.editions(_, forecast_time) returned published
      and every edition in published { result.has(edition) }
  }

  started = @shelf.editions(forecast_time)
  if notices.is_empty() { return started }
  cleared = @public.editions(forecast_time).filter(edition => not started.has(edition))
  (started + cleared).sorted_by(edition => -edition.run.number)
}

// Returns none if the edition's first deposit was cut short, or if it's been cleared out and can
// stay so.
pub fn Desk.terms_to_settle(self, turn: Turn, edition: Edition, notices: [Notice]) -> Terms? {
  claim if succeeds {
    last Shelf.terms(_, edition) returned saved and saved == result
  }

  // An edition is started again just if it's found to need that.
  claim before Desk.restart {
    last Desk.manifest_to_replace(_, edition, notices) returned some(_)
  }

  claim if succeeds and result is none and not notices.is_empty() {
    Desk.manifest_to_replace(_, edition, notices) returned none or Desk.restart returned _
  }

  if not notices.is_empty() {
    if @shelf.binding_terms(edition) is some(terms) { return terms }
    if @manifest_to_replace(edition, notices) is some(listed) { @restart(turn, listed) }
  }

  @shelf.terms(edition)
}

// Returns the manifest of a cleared-out edition's last revision, if that holds a bad version.
fn Desk.manifest_to_replace(self, edition: Edition, notices: [Notice]) -> Manifest? {
  listed = try @public.last_manifest_ignoring_damage(edition)
  if not listed.holds_bad(notices) { return none }

  // The receipt is gone, but the link may show that the next number was used, by a removed
  // revision.
  link = @public.latest(edition.forecast_time) else return listed
  if link.run == edition.run and link.number > listed.revision { none } else { listed }
}

fn Desk.restart(self, turn: Turn, listed: Manifest) {
  // Terms that don't fit aren't kept, so it's enough to mend the policy.
  claim before Shelf.start_edition(_, _, saved) { listed.to_revision(saved) is not none }

  edition = listed.edition()
  terms = @starting_terms(edition) catch Refusal(_) { fail @shelf.unfit_policy(edition) }
  if listed.to_revision(terms) is none { fail @shelf.unfit_policy(edition) }
  @shelf.start_edition(turn, terms)
}

// Returns the notices, having made sure that nothing that's built on them can outlast them.
pub fn Desk.durable_notices(self, turn: Turn) -> List<Notice> {
  notices = @notices(turn.forecast_time)
  if not notices.is_empty() { @shelf.make_notices_durable(turn) }
  notices
}

pub fn Desk.state(self, terms: Terms) -> State {
  // The answer follows from what was just read of this edition.
  claim if succeeds {
    last Shelf.receipt(_, terms.edition) returned noted
      and last Public.last_revision(_, terms) returned standing
      and if noted is some(number) and number > (standing?.number else 0) {
        last Public.draft(_, terms, number) returned kept and match kept {
          none => result == :closed(number)
          some(next) if number == (standing?.number else 0) + 1 => result == :sealed(next)
          some(_) => result == :closed(number - 1)
        }
      } else {
        last Desk.notices(_, terms.edition.forecast_time) returned known
          and last Shelf.deposits_for(_, terms, known) returned arrived
          and is_decided(result, terms, standing, arrived, known)
      }
  }

  // Nothing is due under a number that the receipt or the public folder shows to be used.
  claim if succeeds and result is :due(revision) {
    revision.terms == terms
      and last Shelf.receipt(_, terms.edition) returned noted
      and last Public.last_revision(_, terms) returned standing
      and revision.number > (noted else 0)
      and revision.number == (standing?.number else 0) + 1
  }

  // Nothing that's due holds a bad version.
  claim if succeeds and result is :due(revision) {
    last Desk.notices(_, terms.edition.forecast_time) returned known and is_sound(revision, known)
  }

  // A draft only counts if it has the receipt, and follows the last revision.
  claim if succeeds and result is :sealed(revision) {
    revision.terms == terms
      and last Shelf.receipt(_, terms.edition) returned noted
      and last Public.last_revision(_, terms) returned standing
      and noted == revision.number
      and revision.number == (standing?.number else 0) + 1
  }

  // Without the lock, any other order could take a publication under way for a removal.
  claim before Shelf.receipt(_, _) { Public.last_revision never called }
  claim before Public.draft { Public.last_revision never called }

  receipt = @shelf.receipt(terms.edition)
  draft = if receipt is some(number) { @public.draft(terms, number) } else { none }
  found = @public.last_revision(terms)
  highest = found?.number else 0
  if receipt is some(number) and number > highest {
    sealed = draft else return :closed(number)
    return if number - 1 == highest { :sealed(sealed) } else { :closed(number - 1) }
  }

  notices = @notices(terms.edition.forecast_time)
  deposits = @shelf.deposits_for(terms, notices)
  now = Clock.now()
  if found is some(last) {
    if last.next(deposits, notices, now) is some(next) { return :due(next) }
    if not last.holds_bad(notices) { return :published(last) }
    return :suspended(last, last.awaited(deposits, notices, now))
  }

  if sealing.first_revision(terms, deposits, now) is some(first) { return :due(first) }
  :waiting(sealing.awaited(terms, deposits, now))
}

// This is for a caller that has no turn. A waiver may come after it has read the terms, and publish
// a revision that doesn't fit them.
pub fn Desk.state_without_turn(self, terms: Terms) -> State {
  @state(terms) catch BadFile(damage) {
    if @shelf.terms(terms.edition) is some(newer) and newer != terms {
      return @state_without_turn(newer)
    }

    fail damage
  }
}

// Publishes the edition's next revision if it's due, and returns the state that it was found in.
pub fn Desk.settle(self, turn: Turn, terms: Terms) -> State {
  // Only what was just found to be due is drafted, so a sealed draft is left as it is.
  claim before Public.prepare(_, _, drafted, _) {
    last Desk.state(_, terms) returned found
      and found == :due(drafted)
      and Shelf.save_receipt never called
  }

  // What's published is a whole draft, once, and only after its receipt has been saved.
  claim before Public.publish(_, _, sent) {
    last Desk.state(_, terms) returned found
      and is_ready(found, sent)
      and Shelf.save_receipt(_, _, terms.edition, sent.number) returned _
      and Public.publish never called
  }

  // Nothing is published to a folder that the shared one doesn't belong to.
  claim before Public.publish { pairing.tie returned _ }

  // What's due or sealed is published, or else this fails.
  claim if succeeds { last Desk.state(_, terms) returned found and found == result }
  claim if succeeds and result is :due(next) | :sealed(next) {
    Public.publish(_, _, next) returned _
  }

  // A receipt is only saved for a draft or a revision that's there. Any other would close the
  // edition.
  claim before Shelf.save_receipt(_, _, edition, number) {
    edition == terms.edition and last Desk.state(_, terms) returned found and match found {
      :due(next) | :sealed(next) => number == next.number and is_ready(found, next)
      :published(standing) | :suspended(standing, _) =>
        number == standing.number and Public.make_durable(_, edition) returned _
      :waiting(_) | :closed(_) => false
    }
  }

  // The last revision always ends up with one, even if it had been lost.
  claim if succeeds
      and result is :due(standing)
        | :sealed(standing)
        | :published(standing)
        | :suspended(standing, _) {
    Shelf.save_receipt(_, _, terms.edition, standing.number) returned _
      or (last Shelf.receipt(_, terms.edition) returned noted and noted == standing.number)
  }

  state = @state(terms)
  match state {
    :due(revision) | :sealed(revision) => {
      @make_edition_readable(terms.edition)
      if state is :due(_) {
        @shelf.make_waivers_durable(terms.edition)  // The manifest may not fit without them.
        @public.prepare(turn, revision, @shelf)
      } else {
        @public.check_draft(revision)
      }

      @public.make_draft_readable(revision)
      pairing.tie(@shelf, @public)

      // Even if the receipt is there, its writer may have been killed before it was durable.
      @shelf.save_receipt(turn, terms.edition, revision.number)
      @public.publish(turn, revision)
    }
    :published(revision) | :suspended(revision, _) => {
      @public.make_durable(terms.edition)
      if @shelf.receipt(terms.edition) != revision.number {
        @shelf.save_receipt(turn, terms.edition, revision.number)
      }
    }
    :waiting(_) | :closed(_) => {}
  }

  state
}

// Puts the latest link where it belongs. Going forward comes first, so that readers go straight to
// a revision that replaces a bad one.
pub fn Desk.settle_link(self, turn: Turn, notices: [Notice]) {
  // It goes back only to get off a bad version, and always does that unless this fails.
  claim before Public.retreat_latest(_, _, heeded) {
    heeded == notices and last Desk.is_link_bad(_, turn.forecast_time, notices) returned true
  }

  claim if succeeds {
    last Desk.is_link_bad(_, turn.forecast_time, notices) returned is_bad
      and (not is_bad or Public.retreat_latest returned _)
  }

  claim before Public.advance_latest(_, _, heeded) { heeded == notices }
  claim if succeeds { Public.advance_latest returned _ }

  @public.advance_latest(turn, notices) catch e {
    if @is_link_bad(turn.forecast_time, notices) { @public.retreat_latest(turn, notices) }
    fail e
  }

  if @is_link_bad(turn.forecast_time, notices) {
    @public.retreat_latest(turn, notices)
    @public.advance_latest(turn, notices)  // A read that failed once may have sent it too far.
  }
}

// Whether readers have this edition as the latest, in a revision that the link has to leave.
pub fn Desk.is_losing_link(self, edition: Edition, notices: [Notice]) -> Bool {
  @public.latest(edition.forecast_time) is some(link)
    and link.run == edition.run
    and @public.has_revision(edition, link.number)
    and @is_link_bad(edition.forecast_time, notices)
}

fn Desk.is_link_bad(self, forecast_time: Hour, notices: [Notice]) -> Bool {
  // A revision that's there is only cleared by its own manifest, and never condemned against it.
  claim if succeeds and not notices.is_empty() {
    last Public.latest(_, forecast_time) returned current
      and if current is some(target) {
        linked = Edition { forecast_time, run: target.run }
        (last Public.own_manifest(_, linked, target.number) returned found
            and result == found.lists_bad(notices))
          or (Public.own_manifest(_, linked, target.number) failed _
            and (result or Public.has_revision(_, linked, target.number) returned false))
      } else {
        not result
      }
  }

  claim if succeeds and notices.is_empty() { not result }

  if notices.is_empty() { return false }
  address = @public.latest(forecast_time) else return false
  edition = Edition { forecast_time, run: address.run }
  listed = @public.own_manifest(edition, address.number) catch e {
    if @has_just_gone_bad(edition, notices) { return true }
    if @public.has_revision(edition, address.number) { fail e }
    return false
  }

  listed.holds_bad(notices)
}

// Judges a revision that has no manifest to read, by the pieces that it would have been made of.
// Notices are posted after the link is settled, so only those that aren't posted yet can concern
// it.
fn Desk.has_just_gone_bad(self, edition: Edition, notices: [Notice]) -> Bool {
  terms = @shelf.terms(edition) else return false
  earlier = @shelf.deposits_for(terms, @public.notices(edition.forecast_time))
  sealing.would_hold_bad(terms, earlier, notices)
}

// Whether this revision is the one to publish in this state, and its draft has been made or
// checked.
spec fn is_ready(state: State, revision: Revision) -> Bool {
  (state == :due(revision) and last Public.prepare(_, _, revision, _) returned _)
    or (state == :sealed(revision) and Public.check_draft(_, revision) returned _)
}

// Whether this state is what src/sealing decides, given the last revision and the deposits.
spec fn is_decided(
  state: State,
  terms: Terms,
  standing: Revision?,
  arrived: [Deposit],
  notices: [Notice],
) -> Bool {
  last Clock.now returned now
    and if standing is some(revision) {
      match revision.next(arrived, notices, now) {
        some(next) => state == :due(next)
        none if is_sound(revision, notices) => state == :published(revision)
        none => state is :suspended(held, _) and held == revision
      }
    } else {
      match sealing.first_revision(terms, arrived, now) {
        some(first) => state == :due(first)
        none => state is :waiting(_)
      }
    }
}
