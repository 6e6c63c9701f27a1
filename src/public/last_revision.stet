// Questions about an edition's last revision. Its manifest is damaged if it's missing, can't be
// parsed or names another revision, and these functions then fail. But one whose name ends in
// `_ignoring_damage` answers as if the edition had no revision, so that the damage doesn't keep a
// piece out. It's reported when that edition is settled.
part of public

fn Public.last_number(self, edition: Edition) -> RevisionNumber? {
  claim if succeeds {
    last layout.names_in(_, "{edition.forecast_time}/run-{edition.run}") returned names
      and (result is none or any name in names { latest.parse_number(name) == result })
      and every name in names { (latest.parse_number(name) else 0) <= (result else 0) }
  }

  layout.names_in(@root, edition_folder(edition))
    .filter_map(name => latest.parse_number(name))
    .max()
}

// Returns the number of the edition's last revision, unless that holds a bad version. With no
// notices it can't, so then its manifest isn't read.
fn Public.last_number_unless_bad(self, edition: Edition, notices: [Notice]) -> RevisionNumber? {
  claim if succeeds {
    last Public.last_number(_, edition) returned highest
      and if highest is some(found) and not notices.is_empty() {
        last Public.own_manifest(_, edition, found) returned listed
          and if listed.lists_bad(notices) { result is none } else { result == found }
      } else {
        result == highest
      }
  }

  number = try @last_number(edition)
  if notices.is_empty() { return number }
  if @own_manifest(edition, number).holds_bad(notices) { none } else { number }
}

// Returns the edition's last revision, or none if it has none. A manifest that doesn't fit the
// terms counts as damaged too.
pub fn Public.last_revision(self, terms: Terms) -> Revision? {
  claim if succeeds and result is some(found) { found.terms == terms }
  claim if succeeds {
    last Public.last_number(_, terms.edition) returned highest and highest == result?.number
  }

  number = try @last_number(terms.edition)
  @read_revision(revision_folder(terms.edition, number), terms, number).0
}

fn Public.last_manifest(self, edition: Edition) -> Manifest? {
  @own_manifest(edition, try @last_number(edition))
}

// This still fails if the manifest is there but can't be read.
pub fn Public.last_manifest_ignoring_damage(self, edition: Edition) -> Manifest? {
  @last_manifest(edition) catch e {
    if e is BadFile(_) | io.Error { reason: :missing | :not_folder, .. } { return none }
    fail e
  }
}

// Returns the pieces that the edition's last revision goes without.
pub fn Public.omissions_ignoring_damage(self, edition: Edition) -> List<PieceName> {
  listed = @last_manifest_ignoring_damage(edition) else return []
  listed.pieces.filter(entry => entry.status == :omitted).map(entry => entry.name)
}

pub fn Public.any_last_manifest_lists(self, deposit: Deposit) -> Bool {
  for edition in @possible_holders(deposit) {
    if @last_manifest(edition)?.file_of(deposit) is not none { return true }
  }

  false
}

// Whether any edition's last revision has this deposit, with bytes that aren't those of `source`.
pub fn Public.has_other_bytes_ignoring_damage(self, deposit: Deposit, source: io.File) -> Bool {
  var files = Set<File>()
  for edition in @possible_holders(deposit) {
    listed = @last_manifest_ignoring_damage(edition) catch e {
      if edition == deposit.edition { fail e }
      continue  // Trouble with one edition doesn't hold up the others.
    }

    if listed?.file_of(deposit) is some(file) { files.add(file) }
  }

  for file in files {
    if file.bytes != source.size() or file.sha256 != checksum(source) { return true }
  }

  false
}

// Returns the deposit's own edition and the later runs', which may have borrowed it.
fn Public.possible_holders(self, deposit: Deposit) -> List<Edition> {
  @editions(deposit.edition.forecast_time).filter(edition => edition.run >= deposit.edition.run)
}
