// The manifest, which tells readers what a revision holds and where each piece came from.
import json { Json }
import ./hours { Hour }
import ./policy { Edition, PieceName, Terms }
import ./sealing { Revision, RevisionNumber, Status }
import ./versioning { Deposit, Notice, Version, is_condemned }

pub data Manifest {
  forecast_time: Hour,
  run: Hour,
  revision: RevisionNumber,
  published_at: Moment,
  partial: Bool,  // whether any piece is borrowed or omitted
  pieces: List<Entry>,
}

// An omitted piece has no run, no version and no file. Older manifests have no versions at all.
pub data Entry { name: PieceName, status: Status, from_run: Hour?, version: Version?, file: File? }

// `path` is relative to the manifest.
pub data File { path: Text, bytes: Size, sha256: Text }

pub Manifest is Json { is_saved = true }

pub fn Manifest.edition(self) -> Edition { Edition { forecast_time: @forecast_time, run: @run } }

pub fn piece_path(name: PieceName) -> Text { "pieces/{name}" }

// `files` has an item for each of the revision's pieces, in the same order.
pub fn of(revision: Revision, files: [File?], now: Moment) -> Manifest {
  require files.size == revision.statuses.size

  claim result.forecast_time == revision.terms.edition.forecast_time
  claim result.run == revision.terms.edition.run and result.revision == revision.number
  claim result.partial == any entry in result.pieces { entry.status != :fresh }

  // Every piece is listed, with its status, its version and the run that made it.
  claim result.pieces.size == revision.terms.pieces.size
  claim every at, entry in result.pieces {
    entry.name == revision.terms.pieces[at].name
      and entry.status == revision.statuses[at]
      and entry.version == revision.versions[at]
      and entry.file == files[at]
      and match entry.status {
        :fresh => entry.from_run == result.run
        :borrowed => entry.from_run is not none and entry.from_run == revision.terms.previous_run
        :omitted => entry.from_run is none
      }
  }

  // A reader never finds that a required piece is stale or missing.
  claim every at, entry in result.pieces {
    if revision.terms.pieces[at].rule == :required { entry.from_run == result.run }
  }

  pieces = List.filled_by(files.size, at => Entry {
    name: revision.terms.pieces[at].name,
    status: revision.statuses[at],
    from_run: revision.source(at)?.edition.run,
    version: revision.versions[at],
    file: files[at],
  })

  Manifest {
    forecast_time: revision.terms.edition.forecast_time,
    run: revision.terms.edition.run,
    revision: revision.number,
    published_at: now,
    partial: pieces.any(entry => entry.status != :fresh),
    pieces,
  }
}

// Returns the revision that this describes, or none if it isn't one that these terms could give.
pub fn Manifest.to_revision(self, terms: Terms) -> Revision? {
  claim if result is some(found) { found.terms == terms and @describes(found) }

  // So a manifest that this program wrote never blocks the edition's next revision.
  claim every written: Revision {
    if written.terms == terms and @describes(written) { result == written }
  }

  pieces = @pieces.map(entry => Entry { ..entry, version: entry.held_version() })
  statuses = pieces.map(entry => entry.status)
  revision = try sealing.restore(terms, @revision, statuses, pieces.map(entry => entry.version))
  if not @pieces.all(entry => entry.has_own_file()) { return none }
  rebuilt = of(revision, @pieces.map(entry => entry.file), @published_at)
  if rebuilt != (Manifest { ..self, pieces }) { return none }
  revision
}

// A file that was published before there were versions is version 1.
fn Entry.held_version(self) -> Version? {
  if @version is none and @file is not none { 1 } else { @version }
}

fn Entry.has_own_file(self) -> Bool {
  if @status == :omitted { @file is none } else { @file?.path == piece_path(@name) }
}

// Returns the file that was published for this deposit, if it's in this revision.
pub fn Manifest.file_of(self, deposit: Deposit) -> File? {
  claim if result is some(file) { @lists(deposit, file) }

  // Every piece that was published is found.
  claim every revision: Revision {
    if @describes(revision) {
      every at, entry in @pieces {
        if revision.source(at) == deposit { result == entry.file }
      }
    }
  }

  if @forecast_time != deposit.edition.forecast_time { return none }
  entry = try @pieces.first_where(listed => listed.name == deposit.name)
  if entry.from_run != deposit.edition.run or entry.held_version() != deposit.version {
    return none
  }

  entry.file
}

// This needs no terms, so it works for an edition that the shared folder has lost.
pub fn Manifest.holds_bad(self, notices: [Notice]) -> Bool {
  claim result == @lists_bad(notices)

  @pieces.any(entry => {
    edition = Edition { forecast_time: @forecast_time, run: entry.from_run else return false }
    Deposit { edition, name: entry.name, version: entry.version else 1 }.is_bad(notices)
  })
}

pub fn Manifest.encode(self) -> Text {
  claim json.means_as_saved(result, self)

  "{json.pretty(json.encode(self))}\n"
}

// Whether a reader learns the truth about this revision: which it is, and each piece's status, the
// run that made it, its version and where its file is.
pub spec fn Manifest.describes(self, revision: Revision) -> Bool {
  @forecast_time == revision.terms.edition.forecast_time
    and @run == revision.terms.edition.run
    and @revision == revision.number
    and @partial == (any entry in @pieces { entry.status != :fresh })
    and @pieces.size == revision.terms.pieces.size
    and every at, entry in @pieces {
      entry.name == revision.terms.pieces[at].name
        and entry.status == revision.statuses[at]
        and entry.is_labeled(revision.versions[at])
        and (entry.file is none) == (entry.status == :omitted)
        and (if entry.file is some(file) { file.path == "pieces/{entry.name}" })
        and match entry.status {
          :fresh => entry.from_run == @run
          :borrowed => entry.from_run is not none and entry.from_run == revision.terms.previous_run
          :omitted => entry.from_run is none
        }
    }
}

// Whether this file is labeled with the deposit's name, version, run and forecast time.
pub spec fn Manifest.lists(self, deposit: Deposit, file: File) -> Bool {
  @forecast_time == deposit.edition.forecast_time and any entry in @pieces {
    entry.name == deposit.name
      and entry.from_run == deposit.edition.run
      and entry.is_labeled(deposit.version)
      and entry.file == file
  }
}

// Whether any piece is labeled with a bad version.
pub spec fn Manifest.lists_bad(self, notices: [Notice]) -> Bool {
  any entry in @pieces {
    entry.from_run is some(run)
      and is_condemned(
        Deposit {
          edition: Edition { forecast_time: @forecast_time, run },
          name: entry.name,
          version: entry.version else 1,
        },
        notices,
      )
  }
}

spec fn Entry.is_labeled(self, version: Version?) -> Bool {
  if @file is none { @version == version } else { (@version else 1) == version }
}
