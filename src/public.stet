// The public folder, which readers use without any lock. So a revision is put together under a
// hidden name, and appears by one rename, which the kernel refuses if that revision exists.
//
//     FORECAST_TIME/run-RUN/rNUMBER/manifest.json
//     FORECAST_TIME/run-RUN/rNUMBER/pieces/NAME
import codec
import io
import sha256
import ./hours { Hour }
import ./layout { edition_folder }
import ./manifest { File }
import ./policy { Edition }
import ./sealing { Deposit, Revision, RevisionNumber }
import ./shelf { Shelf, Turn }

pub type Public { root: io.Folder }

const read_only = 0o444

pub fn Public.open(path: Path) -> Public { Public { root: io.Folder.open_to_edit(path) } }

// Returns the number of the edition's last revision, or none if it has none.
pub fn Public.last_number(self, edition: Edition) -> RevisionNumber? {
  layout.names_in(@root, edition_folder(edition)).filter_map(name => parse_number(name)).max()
}

fn parse_number(name: Str) -> RevisionNumber? {
  number = try RevisionNumber.of(try (try name.strip_prefix("r")).to_int())
  if name == "r{number}" { number } else { none }
}

pub fn Public.publish(self, turn: Turn, revision: Revision, shelf: Shelf) {
  require turn.forecast_time == revision.terms.edition.forecast_time

  edition = revision.terms.edition
  draft = draft_folder(edition.forecast_time)
  @root.make_folders("{edition.forecast_time}")
  @root.make_folders(edition_folder(edition))
  @root.remove_tree(draft, durable: false)  // An invocation that was killed may have left one.
  @write_draft(draft, revision, shelf) catch e {
    // This frees the room that it took. If that fails too, the next publication removes it.
    @root.remove_tree(draft, durable: false) catch _ {}
    fail e
  }

  @root.rename_new(draft, revision_folder(edition, revision.number))
}

fn Public.write_draft(self, draft: Str, revision: Revision, shelf: Shelf) {
  @root.make_folders("{draft}/pieces", durable: false)
  var files = List<File?>()
  for at in 0..revision.statuses.size {
    if revision.source(at) is some(deposit) {
      files.push(@copy_in(draft, deposit, shelf))
    } else {
      files.push(none)
    }
  }

  @root.sync("{draft}/pieces")
  text = manifest.of(revision, files, Clock.now()).encode()
  @root.save("{draft}/manifest.json", text, mode: read_only)
}

// The checksum is of the bytes as they're copied, so it's right for the published file.
fn Public.copy_in(self, draft: Str, deposit: Deposit, shelf: Shelf) -> File {
  path = "pieces/{deposit.name}"
  source = shelf.open_piece(deposit)
  target = @root.create_new("{draft}/{path}", replacing: none, mode: read_only)
  var hash = sha256.Sha256.new()
  source.read_with(chunk => {
    hash.add(chunk)
    target.add(chunk)
  })

  target.sync()
  File { path, bytes: target.size(), sha256: codec.hex(hash.digest()) }
}

fn draft_folder(forecast_time: Hour) -> Text { "{forecast_time}/.draft" }

fn revision_folder(edition: Edition, number: RevisionNumber) -> Text {
  "{edition_folder(edition)}/r{number}"
}
