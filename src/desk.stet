// Compares the shared folder with the public one, and publishes what's due.
import ./policy { Edition, Terms }
import ./public { Public }
import ./sealing { Deposit, Revision, RevisionNumber }
import ./shelf { Shelf, Turn }

pub data Desk { shelf: Shelf, public: Public }

// Where an edition stands.
pub type State =
  | waiting(List<Text>)  // for these pieces, or if there are none, for any piece of its own
  | due(Revision)
  | published(Revision)
  | withdrawn(RevisionNumber)  // This revision was published, and someone has removed it.

pub fn Desk.state(self, terms: Terms) -> State {
  // The answer follows from what was just read of this edition.
  claim if succeeds {
    last Shelf.receipt(_, terms.edition) returned noted
      and last Public.last_revision(_, terms) returned standing
      and if noted is some(gone) and gone > (standing?.number else 0) {
        result == :withdrawn(gone)
      } else {
        last Shelf.deposits_for(_, terms) returned arrived
          and is_decided(result, terms, standing, arrived)
      }
  }

  // Nothing is due under a number that the receipt or the public folder shows to be used.
  claim if succeeds and result is :due(revision) {
    revision.terms == terms
      and last Shelf.receipt(_, terms.edition) returned noted
      and last Public.last_revision(_, terms) returned standing
      and revision.number > (noted else 0)
      and revision.number == (standing?.number else 0) + 1
  }

  // A receipt is saved after its revision, so without the lock it has to be read before it.
  claim before Shelf.receipt(_, _) { Public.last_revision never called }

  receipt = @shelf.receipt(terms.edition)
  found = @public.last_revision(terms)
  if receipt is some(number) and number > (found?.number else 0) { return :withdrawn(number) }

  deposits = @shelf.deposits_for(terms)
  if found is some(last) {
    return if last.next(deposits) is some(next) { :due(next) } else { :published(last) }
  }

  now = Clock.now()
  if sealing.first_revision(terms, deposits, now) is some(first) { return :due(first) }
  :waiting(sealing.awaited(terms, deposits, now))
}

// Publishes the edition's next revision if it's due, and returns the state that it was found in.
pub fn Desk.settle(self, turn: Turn, terms: Terms) -> State {
  // What's published is what was just found to be due, once.
  claim before Public.publish(_, _, sent, _) {
    last Desk.state(_, terms) returned found and found == :due(sent) and Public.publish never called
  }

  // What's due is published, or else this fails.
  claim if succeeds { last Desk.state(_, terms) returned found and found == result }
  claim if succeeds and result is :due(due) { Public.publish(_, _, due, _) returned _ }

  // A receipt is only saved for a revision that's there, since any other would close the edition.
  claim before Shelf.save_receipt(_, _, edition, number) {
    edition == terms.edition
      and Public.make_durable(_, edition) returned _
      and last Desk.state(_, terms) returned found
      and match found {
        :due(due) => number == due.number and Public.publish(_, _, due, _) returned _
        :published(standing) => number == standing.number
        :waiting(_) | :withdrawn(_) => false
      }
  }

  // The last revision always ends up with one, even if its publisher was killed before saving it.
  claim if succeeds and result is :due(standing) | :published(standing) {
    Shelf.save_receipt(_, _, terms.edition, standing.number) returned _
      or (last Shelf.receipt(_, terms.edition) returned noted and noted == standing.number)
  }

  state = @state(terms)
  if state is :due(revision) { @public.publish(turn, revision, @shelf) }
  if state is :due(revision) | :published(revision)
      and @shelf.receipt(terms.edition) != revision.number {
    @public.make_durable(terms.edition)
    @shelf.save_receipt(turn, terms.edition, revision.number)
  }

  state
}

// Whether this state is what src/sealing decides, given the last revision and the deposits.
spec fn is_decided(state: State, terms: Terms, standing: Revision?, arrived: [Deposit]) -> Bool {
  if standing is some(revision) {
    match revision.next(arrived) {
      some(next) => state == :due(next)
      none => state == :published(revision)
    }
  } else {
    last Clock.now returned now and match sealing.first_revision(terms, arrived, now) {
      some(first) => state == :due(first)
      none => state is :waiting(_)
    }
  }
}
