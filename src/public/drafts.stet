// A revision is put together as a draft, under the hidden name .rNUMBER. It appears by one rename,
// which the kernel refuses if that revision exists.
part of public

const read_only = 0o444

// Returns the revision in this draft, or none if there's no such draft.
pub fn Public.draft(self, terms: Terms, number: RevisionNumber) -> Revision? {
  claim if succeeds and result is some(found) { found.terms == terms and found.number == number }

  folder = draft_folder(terms.edition, number)
  (revision, _) = @read_revision(folder, terms, number) catch io.Error { reason: :missing, .. } {
    return none
  }

  revision
}

// Makes a durable draft of the revision.
pub fn Public.prepare(self, turn: Turn, revision: Revision, shelf: Shelf) {
  require turn.forecast_time == revision.terms.edition.forecast_time

  // It's finished, and was begun from nothing.
  claim if succeeds {
    last Public.write_draft(_, folder, revision, _) returned _
      and is_draft_of(folder, revision)
      and after Public.write_draft returned _ {
        io.Folder.remove_tree never called
          and Public.make_durable(_, revision.terms.edition) returned _
      }
  }

  claim before Public.write_draft(_, folder, _, _) {
    last io.Folder.remove_tree(_, folder) returned _
  }

  claim before io.Folder.remove_tree(_, removed) { is_draft_of(removed, revision) }

  edition = revision.terms.edition
  draft = draft_folder(edition, revision.number)
  @root.make_folders("{edition.forecast_time}")
  @root.make_folders(edition_folder(edition))
  @root.remove_tree(draft, durable: false)  // An invocation that was killed may have left one.
  @write_draft(draft, revision, shelf) catch e {
    // This frees the room that it took. If that fails too, the next attempt removes it.
    @root.remove_tree(draft, durable: false) catch _ {}
    fail e
  }

  @make_durable(edition)
}

// Fails unless each file in the revision's draft still matches its manifest.
pub fn Public.check_draft(self, revision: Revision) {
  draft = draft_folder(revision.terms.edition, revision.number)
  (_, listed) = @read_revision(draft, revision.terms, revision.number)
  for entry in listed.pieces {
    if entry.file is some(file) { @check_file("{draft}/{file.path}", file) }
  }
}

pub fn Public.make_draft_readable(self, revision: Revision) {
  access.make_tree_readable(@root, draft_folder(revision.terms.edition, revision.number))
}

// Gives the revision's draft its public name.
pub fn Public.publish(self, turn: Turn, revision: Revision) {
  require turn.forecast_time == revision.terms.edition.forecast_time

  claim if succeeds { io.Folder.rename_new returned _ }
  claim before io.Folder.rename_new(_, from, to) {
    own = revision.terms.edition
    is_draft_of(from, revision) and to == "{own.forecast_time}/run-{own.run}/r{revision.number}"
  }

  (edition, number) = (revision.terms.edition, revision.number)
  @root.rename_new(draft_folder(edition, number), revision_folder(edition, number))
}

fn Public.write_draft(self, draft: Str, revision: Revision, shelf: Shelf) {
  // Nothing is copied in from another forecast time, or from any run but this and the previous one.
  claim before Public.copy_in(_, _, copied, _) {
    copied.edition.forecast_time == revision.terms.edition.forecast_time
      and (copied.edition.run == revision.terms.edition.run
        or revision.terms.previous_run == copied.edition.run)
  }

  // A required piece's file is never another run's, whatever its label says.
  claim before Public.copy_in(_, _, copied, _) { is_own_if_required(copied, revision.terms) }
  claim before Public.carry_over(_, _, kept, _) { is_own_if_required(kept, revision.terms) }

  // Files are only carried over from this edition's revision just before.
  claim before Public.carry_over(_, _, _, lender) {
    if lender is some(earlier) {
      earlier.forecast_time == revision.terms.edition.forecast_time
        and earlier.run == revision.terms.edition.run
        and earlier.revision == revision.number - 1
    } else {
      revision.number == 1
    }
  }

  // The manifest that's saved describes this revision, and each file is the one that its label
  // names.
  claim if succeeds { io.Folder.save returned _ }
  claim before io.Folder.save(_, path, saved) {
    path == "{draft}/manifest.json"
      and any Manifest.encode(listed) returned encoded {
        saved == encoded.bytes and listed.describes(revision) and every entry in listed.pieces {
          if entry.file is some(file) and entry.from_run is some(run) {
            edition = Edition { forecast_time: listed.forecast_time, run }
            entry.version is some(version)
              and was_placed(draft, Deposit { edition, name: entry.name, version }, file)
          }
        }
      }
  }

  @root.make_folders("{draft}/pieces", durable: false)
  before = if revision.number > 1 {
    number = revision.number - 1
    @read_revision(revision_folder(revision.terms.edition, number), revision.terms, number).1
  } else {
    none
  }

  var files = List<File?>()
  for at in 0..revision.statuses.size {
    invariant files.size == at
    invariant every done, slot in files {
      if revision.source(done) is some(deposit) {
        slot is some(file)
          and file.path == "pieces/{deposit.name}"
          and was_placed(draft, deposit, file)
      } else {
        slot is none
      }
    }

    if revision.source(at) is some(deposit) {
      files.push(@carry_over(draft, deposit, before) else @copy_in(draft, deposit, shelf))
    } else {
      files.push(none)
    }
  }

  @root.sync("{draft}/pieces")
  text = manifest.of(revision, files, Clock.now()).encode()
  @root.save(manifest_path(draft), text, mode: read_only)
}

// Takes a piece from the revision before, or returns none if that doesn't have it. A hard link
// takes no time or room, but some disks have none, and Linux may refuse one to another user's file.
fn Public.carry_over(self, draft: Str, deposit: Deposit, before: Manifest?) -> File? {
  claim if succeeds { result == before?.file_of(deposit) }

  // The file comes from the folder of the manifest that labels it, and keeps its name.
  claim if succeeds and result is not none and before is some(earlier) {
    was_linked_or_copied(
      "{earlier.forecast_time}/run-{earlier.run}/r{earlier.revision}/pieces/{deposit.name}",
      "{draft}/pieces/{deposit.name}",
    )
  }

  listed = try before
  file = try listed.file_of(deposit)
  from = "{revision_folder(listed.edition(), listed.revision)}/{piece_path(deposit.name)}"
  to = "{draft}/{piece_path(deposit.name)}"
  @check_file(from, file)
  file_details.make_hard_link_in(@root, from, to) catch io.Error {
    reason: :denied | :unsupported,
    ..,
  } {
    @root.copy_file(from, to)
  }

  file
}

// Fails unless there's a regular file at `path`, with the size and the checksum that are listed.
fn Public.check_file(self, path: Str, listed: File) {
  is_intact = @root.stat(path) is some(found)
    and found.kind == :file
    and found.size == listed.bytes
    and checksum(@root.open(path)) == listed.sha256
  if not is_intact { fail bad_file(@root, path, "it doesn't match its manifest") }
}

// The checksum is of the bytes as they're copied, so it's right for the published file.
fn Public.copy_in(self, draft: Str, deposit: Deposit, shelf: Shelf) -> File {
  claim before io.Folder.open(_, from) { from == "{stored_in(deposit)}/{deposit.name}" }

  claim before io.Folder.create_new(_, to) { to == "{draft}/pieces/{deposit.name}" }
  claim if succeeds {
    result.path == "pieces/{deposit.name}" and io.File.sync returned _
  }

  path = piece_path(deposit.name)
  source = shelf.open_piece(deposit)
  target = @root.create_new("{draft}/{path}", replacing: none, mode: read_only)
  var hash = sha256.Sha256.new()
  source.read_with(chunk => {
    hash.add(chunk)
    target.add(chunk)
  })

  target.sync()
  File { path, bytes: target.size(), sha256: codec.hex(hash.digest()) }
}

fn draft_folder(edition: Edition, number: RevisionNumber) -> Text {
  "{edition_folder(edition)}/.r{number}"
}

// The claims' terms, which spell out their paths and don't use the functions above.

spec fn is_draft_of(folder: Str, revision: Revision) -> Bool {
  own = revision.terms.edition
  folder == "{own.forecast_time}/run-{own.run}/.r{revision.number}"
}

spec fn was_linked_or_copied(from: Str, to: Str) -> Bool {
  file_details.make_hard_link_in(_, from, to) returned _
    or io.Folder.copy_file(_, from, to) returned _
}

// Whether this deposit has been put in the draft, as this file.
spec fn was_placed(draft: Str, deposit: Deposit, file: File) -> Bool {
  (any Public.copy_in(_, folder, copied, _) returned made {
    folder == draft and copied == deposit and made == file
  })
    or any Public.carry_over(_, folder, kept, _) returned made {
      folder == draft and kept == deposit and made == file
    }
}

spec fn is_own_if_required(deposit: Deposit, terms: Terms) -> Bool {
  every piece in terms.pieces {
    if piece.name == deposit.name and piece.rule == :required { deposit.edition == terms.edition }
  }
}
