// Ties a shared folder to the first public folder that it publishes to. Both get the same random
// id, which names the public one wherever that's moved.
import codec
import io
import ./layout { bad_file }
import ./public { Public }
import ./shelf { Shelf, Turn }

const id_path = ".public-id"

pub fn is_tied(shelf: Shelf) -> Bool { id_in(shelf.root) is not none }

// Fails if the shared folder belongs to another public one.
pub fn check(shelf: Shelf, public: Public) {
  claim if succeeds {
    any id_in(folder) returned owner {
      identical(folder, shelf.root) and (owner is none or was_last_id_read(public.root, owner))
    }
  }

  expected = id_in(shelf.root) else return
  if id_in(public.root) != expected {
    fail bad_file(public.root, "", "the shared folder belongs to another public folder")
  }
}

// Makes the shared folder belong to the public one, or fails if it belongs to another.
pub fn tie(shelf: Shelf, public: Public) {
  claim if succeeds {
    any keep_id(folder) returned _ { identical(folder, shelf.root) }
  }

  claim if succeeds {
    after keep_id returned _ { check returned _ }
  }

  id = keep_id(public.root, "{codec.hex(Random.bytes(16))}\n")
  _ = keep_id(shelf.root, id)
  check(shelf, public)
}

// A notice may come with no revision, but it's still a publication if readers had a forecast here.
pub fn tie_if_published(shelf: Shelf, public: Public, turn: Turn) {
  if not public.editions(turn.forecast_time).is_empty() { tie(shelf, public) }
}

fn id_in(root: io.Folder) -> List<u8>? {
  root.read(id_path) catch io.Error { reason: :missing, .. } { return none }
}

// Saves the id unless the folder has one, and returns the one that it durably has.
fn keep_id(root: io.Folder, id: [u8]) -> List<u8> {
  if id_in(root) is some(kept) {
    root.sync()  // Whoever saved it may have been killed before this.
    return kept
  }

  root.save_new(id_path, id)
  id
}

spec fn was_last_id_read(root: io.Folder, id: List<u8>?) -> Bool {
  last id_in(folder) returned found and identical(folder, root) and found == id
}
