// The public folder. Readers use it without any lock, so each change appears by one rename. This
// file has what its parts share, which is finding a revision and reading its manifest.
//
//     .public-id
//     FORECAST_TIME/latest -> run-RUN/rNUMBER
//     FORECAST_TIME/notices.json
//     FORECAST_TIME/run-RUN/rNUMBER/manifest.json
//     FORECAST_TIME/run-RUN/rNUMBER/pieces/NAME
part public/drafts, public/last_revision, public/link, public/notices

import codec
import file_details
import io
import json
import sha256
import ./access
import ./hours { Hour }
import ./latest { Address }
import ./layout { BadFile, bad_file, edition_folder, notices_path }
import ./manifest { File, Manifest, piece_path }
import ./policy { Edition, PieceName, Terms }
import ./sealing { Revision, RevisionNumber }
import ./shelf { Shelf, Turn, stored_in }
import ./versioning { Deposit, Notice }

pub type Public { pub readonly root: io.Folder }

pub fn Public.open(path: Path) -> Public { Public { root: io.Folder.open_to_edit(path) } }

pub fn Public.editions(self, forecast_time: Hour) -> List<Edition> {
  layout.editions_in(@root, forecast_time)
}

pub fn Public.has_revision(self, edition: Edition, number: RevisionNumber) -> Bool {
  @root.exists(revision_folder(edition, number))
}

// Reads a revision's manifest, and fails unless that names the revision.
pub fn Public.own_manifest(self, edition: Edition, number: RevisionNumber) -> Manifest {
  claim if succeeds {
    folder = "{edition.forecast_time}/run-{edition.run}/r{number}"
    last Public.read_manifest(_, "{folder}/manifest.json") returned found
      and found == result
      and result.forecast_time == edition.forecast_time
      and result.run == edition.run
      and result.revision == number
  }

  path = manifest_path(revision_folder(edition, number))
  listed = @read_manifest(path)
  if listed.edition() != edition or listed.revision != number {
    fail bad_file(@root, path, "it's for another revision")
  }

  listed
}

fn Public.read_revision(
  self,
  folder: Str,
  terms: Terms,
  number: RevisionNumber,
) -> (Revision, Manifest) {
  claim if succeeds {
    (found, its_manifest) = result
    found.terms == terms and found.number == number and its_manifest.describes(found)
  }

  path = manifest_path(folder)
  listed = @read_manifest(path)
  if listed.to_revision(terms) is some(revision) and revision.number == number {
    return (revision, listed)
  }

  fail bad_file(@root, path, "it doesn't fit the edition's terms")
}

fn Public.read_manifest(self, path: Str) -> Manifest {
  text = @root.read(path)
  json.decode_saved<Manifest>(text) catch e { fail bad_file(@root, path, "{e}") }
}

// A revision can be there without being durable, if its publisher was killed just after the rename.
pub fn Public.make_durable(self, edition: Edition) { @root.sync(edition_folder(edition)) }

// This takes in the last revision, since the next one shares its files.
pub fn Public.make_edition_readable(self, edition: Edition) {
  access.make_folder_readable(@root, edition_folder(edition))
  highest = @last_number(edition) catch io.Error { reason: :not_folder, .. } { none }
  if highest is some(number) {
    access.make_tree_readable(@root, revision_folder(edition, number))
  }
}

fn checksum(file: io.File) -> Text {
  var hash = sha256.Sha256.new()
  file.read_with(chunk => hash.add(chunk))
  codec.hex(hash.digest())
}

fn revision_folder(edition: Edition, number: RevisionNumber) -> Text {
  "{edition.forecast_time}/{Address { run: edition.run, number }}"
}

fn manifest_path(folder: Str) -> Text { "{folder}/manifest.json" }
