// Compares the shared folder with the public one, and publishes what's due.
//
// A revision is drafted, then sealed by saving its number as the edition's receipt, and then
// published by renaming the draft. So after a crash, a sealed revision's draft is either there to
// be renamed, or has been published. It's never made again.
part of desk

// Where an edition stands.
pub type State =
  | waiting(List<Text>)  // for these pieces, or if there are none, for any piece of its own
  | due(Revision)
  | sealed(Revision)  // Its publisher stopped before renaming the draft.
  | published(Revision)
  // This holds a bad version, and the next waits for these pieces.
  | suspended(Revision, List<Text>)
  | closed(RevisionNumber)  // This revision was published, and someone has removed it.

pub fn Desk.state(self, terms: Terms) -> State {
  // The answer follows from what was just read of this edition.
  claim if succeeds {
    last Shelf.receipt(_, terms.edition) returned noted
      and last Public.last_revision(_, terms) returned standing
      and if noted is some(number) and number > (standing?.number else 0) {
        last Public.draft(_, terms, number) returned kept and match kept {
          none => result == :closed(number)
          some(next) if number == (standing?.number else 0) + 1 => result == :sealed(next)
          some(_) => result == :closed(number - 1)
        }
      } else {
        last Desk.notices(_, terms.edition.forecast_time) returned known
          and last Shelf.own_and_lender_deposits(_, terms, known) returned arrived
          and is_decided(result, terms, standing, arrived, known)
      }
  }

  // Nothing is due under a number that the receipt or the public folder shows to be used.
  claim if succeeds and result is :due(revision) {
    revision.terms == terms
      and last Shelf.receipt(_, terms.edition) returned noted
      and last Public.last_revision(_, terms) returned standing
      and revision.number > (noted else 0)
      and revision.number == (standing?.number else 0) + 1
  }

  // Nothing that's due holds a bad version.
  claim if succeeds and result is :due(revision) {
    last Desk.notices(_, terms.edition.forecast_time) returned known and is_sound(revision, known)
  }

  // A draft only counts if it has the receipt, and follows the last revision.
  claim if succeeds and result is :sealed(revision) {
    revision.terms == terms
      and last Shelf.receipt(_, terms.edition) returned noted
      and last Public.last_revision(_, terms) returned standing
      and noted == revision.number
      and revision.number == (standing?.number else 0) + 1
  }

  // Without the lock, any other order could take a publication under way for a removal.
  claim before Shelf.receipt(_, _) { Public.last_revision never called }
  claim before Public.draft { Public.last_revision never called }

  receipt = @shelf.receipt(terms.edition)
  draft = if receipt is some(number) { @public.draft(terms, number) } else { none }
  found = @public.last_revision(terms)
  highest = found?.number else 0
  if receipt is some(number) and number > highest {
    sealed = draft else return :closed(number)
    return if number - 1 == highest { :sealed(sealed) } else { :closed(number - 1) }
  }

  notices = @notices(terms.edition.forecast_time)
  deposits = @shelf.own_and_lender_deposits(terms, notices)
  now = Clock.now()
  if found is some(last) {
    if last.next(deposits, notices, now) is some(next) { return :due(next) }
    if not last.holds_bad(notices) { return :published(last) }
    return :suspended(last, last.awaited(deposits, notices, now))
  }

  if sealing.first_revision(terms, deposits, now) is some(first) { return :due(first) }
  :waiting(sealing.awaited(terms, deposits, now))
}

// This is for a caller that has no turn. A waiver may come after it has read the terms, and publish
// a revision that doesn't fit them.
pub fn Desk.state_without_turn(self, terms: Terms) -> State {
  @state(terms) catch BadFile(damage) {
    if @shelf.terms(terms.edition) is some(newer) and newer != terms {
      return @state_without_turn(newer)
    }

    fail damage
  }
}

// Publishes the edition's next revision if it's due, and returns the state that it was found in.
pub fn Desk.settle(self, turn: Turn, terms: Terms) -> State {
  // Only what was just found to be due is drafted, so a sealed draft is left as it is.
  claim before Public.prepare(_, _, drafted, _) {
    last Desk.state(_, terms) returned found
      and found == :due(drafted)
      and Shelf.save_receipt never called
  }

  // What's published is a whole draft, once, and only after its receipt has been saved.
  claim before Public.publish(_, _, sent) {
    last Desk.state(_, terms) returned found
      and is_ready(found, sent)
      and Shelf.save_receipt(_, _, terms.edition, sent.number) returned _
      and Public.publish never called
  }

  // Nothing is published to a folder that the shared one doesn't belong to.
  claim before Public.publish { pairing.tie returned _ }

  // What's due or sealed is published, or else this fails.
  claim if succeeds { last Desk.state(_, terms) returned found and found == result }
  claim if succeeds and result is :due(next) | :sealed(next) {
    Public.publish(_, _, next) returned _
  }

  // A receipt is only saved for a draft or a revision that's there. Any other would close the
  // edition.
  claim before Shelf.save_receipt(_, _, edition, number) {
    edition == terms.edition and last Desk.state(_, terms) returned found and match found {
      :due(next) | :sealed(next) => number == next.number and is_ready(found, next)
      :published(standing) | :suspended(standing, _) =>
        number == standing.number and Public.make_durable(_, edition) returned _
      :waiting(_) | :closed(_) => false
    }
  }

  // The last revision always ends up with one, even if it had been lost.
  claim if succeeds
      and result is :due(standing)
        | :sealed(standing)
        | :published(standing)
        | :suspended(standing, _) {
    Shelf.save_receipt(_, _, terms.edition, standing.number) returned _
      or (last Shelf.receipt(_, terms.edition) returned noted and noted == standing.number)
  }

  state = @state(terms)
  match state {
    :due(revision) | :sealed(revision) => {
      @make_edition_readable(terms.edition)
      if state is :due(_) {
        @shelf.make_waivers_durable(terms.edition)  // The manifest may not fit without them.
        @public.prepare(turn, revision, @shelf)
      } else {
        @public.check_draft(revision)
      }

      @public.make_draft_readable(revision)
      pairing.tie(@shelf, @public)

      // Even if the receipt is there, its writer may have been killed before it was durable.
      @shelf.save_receipt(turn, terms.edition, revision.number)
      @public.publish(turn, revision)
    }
    :published(revision) | :suspended(revision, _) => {
      @public.make_durable(terms.edition)
      if @shelf.receipt(terms.edition) != revision.number {
        @shelf.save_receipt(turn, terms.edition, revision.number)
      }
    }
    :waiting(_) | :closed(_) => {}
  }

  state
}

// Whether this revision is the one to publish in this state, and its draft has been made or
// checked.
spec fn is_ready(state: State, revision: Revision) -> Bool {
  (state == :due(revision) and last Public.prepare(_, _, revision, _) returned _)
    or (state == :sealed(revision) and Public.check_draft(_, revision) returned _)
}

// Whether this state is what src/sealing decides, given the last revision and the deposits.
spec fn is_decided(
  state: State,
  terms: Terms,
  standing: Revision?,
  arrived: [Deposit],
  notices: [Notice],
) -> Bool {
  last Clock.now returned now
    and if standing is some(revision) {
      match revision.next(arrived, notices, now) {
        some(next) => state == :due(next)
        none if is_sound(revision, notices) => state == :published(revision)
        none => state is :suspended(held, _) and held == revision
      }
    } else {
      match sealing.first_revision(terms, arrived, now) {
        some(first) => state == :due(first)
        none => state is :waiting(_)
      }
    }
}
