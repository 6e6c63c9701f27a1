// Compares the shared folder with the public one, and publishes what's due.
import ./policy { Edition, Terms }
import ./public { Public }
import ./sealing { Revision, RevisionNumber }
import ./shelf { Shelf, Turn }

pub data Desk { shelf: Shelf, public: Public }

// Where an edition stands.
pub type State =
  | waiting(List<Text>)  // for these pieces, or if there are none, for any piece of its own
  | due(Revision)
  | published(Revision)
  | withdrawn(RevisionNumber)  // This revision was published, and someone has removed it.

pub fn Desk.state(self, terms: Terms) -> State {
  // A receipt is saved after its revision, so without the lock it has to be read before it.
  receipt = @shelf.receipt(terms.edition)
  found = @public.last_revision(terms)
  if receipt is some(number) and number > (found?.number else 0) { return :withdrawn(number) }

  deposits = @shelf.deposits_for(terms)
  if found is some(last) {
    return if last.next(deposits) is some(next) { :due(next) } else { :published(last) }
  }

  now = Clock.now()
  if sealing.first_revision(terms, deposits, now) is some(first) { return :due(first) }
  :waiting(sealing.awaited(terms, deposits, now))
}

// Publishes the edition's next revision if it's due, and returns the state that it was found in.
pub fn Desk.settle(self, turn: Turn, terms: Terms) -> State {
  state = @state(terms)
  if state is :due(revision) { @public.publish(turn, revision, @shelf) }
  if state is :due(revision) | :published(revision)
      and @shelf.receipt(terms.edition) != revision.number {
    @public.make_durable(terms.edition)
    @shelf.save_receipt(turn, terms.edition, revision.number)
  }

  state
}
