// The shared folder, where pieces wait to be published.
//
//     policy.json
//     .public-id
//     FORECAST_TIME/.lock
//     FORECAST_TIME/notices.json
//     FORECAST_TIME/run-RUN/terms.json
//     FORECAST_TIME/run-RUN/pieces/NAME
//     FORECAST_TIME/run-RUN/vVERSION/NAME
//     FORECAST_TIME/run-RUN/waived/NAME
//     FORECAST_TIME/run-RUN/receipt
//
// Version 1 of a piece is in pieces/. A later one only counts once a notice says so. A waiver is an
// empty file.
import io
import json
import ./access
import ./hours { Hour }
import ./layout { BadFile, bad_file, edition_folder, notices_path }
import ./pairing
import ./policy { Edition, PieceName, Policy, Refusal, Terms }
import ./sealing { RevisionNumber }
import ./versioning { Deposit, Notice, PieceId, Reason, is_condemned }

pub type Shelf { pub readonly root: io.Folder }

// The sole right to change one forecast time's editions, here and in the public folder. The lock is
// an flock, so the kernel releases it if its holder dies.
pub type Turn { pub readonly forecast_time: Hour, lock: io.File, folder_lock: io.Lock? }

// Fails for an empty folder, as when a disk isn't mounted, since no other job would see what's
// saved there.
pub fn Shelf.open(path: Path) -> Shelf {
  root = io.Folder.open_to_edit(path)
  if not root.exists("policy.json") and not layout.has_forecast_time(root) {
    fail bad_file(root, "", "it isn't a shared folder, since it has no policy and no forecast time")
  }

  Shelf { root }
}

pub fn Shelf.make_edition_readable(self, edition: Edition) {
  access.make_folder_readable(@root, edition_folder(edition))
  access.make_tree_readable(@root, edition_folder(edition))
}

pub fn Shelf.policy(self) -> Policy {
  text = @root.read("policy.json")
  json.decode_strict<Policy>(text) catch e { fail bad_file(@root, "policy.json", "{e}") }
}

pub fn Shelf.unfit_policy(self, edition: Edition) -> BadFile {
  bad_file(@root, "policy.json", "it doesn't fit {edition}, which has to be opened again")
}

pub fn Shelf.forecast_times(self) -> List<Hour> { hours.newest_first(@root.list_names()) }

pub fn Shelf.editions(self, forecast_time: Hour) -> List<Edition> {
  layout.editions_in(@root, forecast_time)
}

// Returns the edition's terms, with its waivers applied, or none if it hasn't been started.
pub fn Shelf.terms(self, edition: Edition) -> Terms? {
  claim if succeeds and result is some(found) { found.edition == edition }

  // Only its own waivers count.
  claim if succeeds and result is some(found) {
    last Shelf.waivers(_, edition) returned waived
      and last Terms.waiving(_, waived) returned eased
      and found == eased
  }

  path = terms_path(edition)
  text = @root.read(path) catch io.Error { reason: :missing, .. } { return none }
  terms = json.decode_saved<Terms>(text) catch e { fail bad_file(@root, path, "{e}") }
  if terms.edition != edition { fail bad_file(@root, path, "it's for another edition") }
  terms.waiving(@waivers(edition))
}

fn Shelf.waivers(self, edition: Edition) -> List<PieceName> {
  claim if succeeds {
    last layout.names_in(_, "{edition.forecast_time}/run-{edition.run}/waived") returned listed
      and every name: PieceName { result.has(name) == listed.has(name) }
  }

  layout.names_in(@root, waivers_folder(edition)).filter_map(name => PieceName.of(name))
}

pub fn Shelf.add_waiver(self, turn: Turn, piece: PieceId) {
  require turn.forecast_time == piece.edition.forecast_time

  // It saves just this edition's waiver, so the policy and the other editions are left alone.
  claim if succeeds { io.Folder.save returned _ }
  claim before io.Folder.save(_, to) {
    to == "{piece.edition.forecast_time}/run-{piece.edition.run}/waived/{piece.name}"
  }

  claim never uses files except [io.Folder.make_folders, io.Folder.save]

  @root.make_folders(waivers_folder(piece.edition))
  @root.save("{waivers_folder(piece.edition)}/{piece.name}", "")
}

// A waiver can be there without being durable, if its writer was killed.
pub fn Shelf.make_waivers_durable(self, edition: Edition) { @root.sync(waivers_folder(edition)) }

// Returns the edition's own pieces, and the previous run's for the same forecast time.
pub fn Shelf.own_and_lender_deposits(self, terms: Terms, notices: [Notice]) -> List<Deposit> {
  claim if succeeds {
    was_gathered(terms.edition, notices, result)
      and if terms.previous_run is some(run) {
        was_gathered(Edition { ..terms.edition, run }, notices, result)
      }
  }

  claim if succeeds {
    every deposit in result {
      not is_condemned(deposit, notices)
        and any Shelf.in_force returned found { found.has(deposit) }
    }
  }

  own = @in_force(terms.edition, notices)
  own + @in_force(Edition { ..terms.edition, run: terms.previous_run else return own }, notices)
}

// Returns the version in force of each of the edition's pieces, unless its file has been cleared
// out.
fn Shelf.in_force(self, edition: Edition, notices: [Notice]) -> List<Deposit> {
  claim if succeeds {
    every deposit in result {
      deposit.edition == edition and not is_condemned(deposit, notices)
    }
  }

  claim if succeeds {
    last Shelf.first_versions(_, edition) returned first and every deposit: Deposit {
      if deposit.version == 1 {
        result.has(deposit) == (first.has(deposit) and not is_condemned(deposit, notices))
      }
    }
  }

  stored = @first_versions(edition) + @corrected_versions(edition, notices)
  stored.filter(deposit => not deposit.is_bad(notices))
}

fn Shelf.corrected_versions(self, edition: Edition, notices: [Notice]) -> List<Deposit> {
  claim if succeeds {
    every deposit in result { deposit.edition == edition and deposit.version > 1 }
  }

  var found = List<Deposit>()
  for name in Set.of(notices.map(notice => notice.piece)) {
    newest = PieceId { edition, name }.newest(notices)
    if newest.version > 1 and @has(newest) { found.push(newest) }
  }

  found
}

fn Shelf.first_versions(self, edition: Edition) -> List<Deposit> {
  claim if succeeds {
    last layout.names_in(_, "{edition.forecast_time}/run-{edition.run}/pieces") returned listed
      and every deposit: Deposit {
        result.has(deposit)
          == (deposit.edition == edition and deposit.version == 1 and listed.has(deposit.name))
      }
  }

  // A file that's still being saved has a hidden name, which isn't a piece's.
  names = layout.names_in(@root, pieces_folder(edition))
  names.filter_map(name => Deposit { edition, name: try PieceName.of(name), version: 1 })
}

// Opens a piece, and first makes it durable, in case whoever stored it was killed before doing so.
pub fn Shelf.open_piece(self, deposit: Deposit) -> io.File {
  claim before io.Folder.open { io.Folder.sync(_, stored_in(deposit)) returned _ }

  @root.sync(version_folder(deposit))
  @root.open(piece_path(deposit))
}

pub fn Shelf.take_turn(self, forecast_time: Hour, wait: Duration) -> Turn {
  claim if succeeds { holds_lock(result, forecast_time) }

  @root.make_folders("{forecast_time}")
  @lock(forecast_time, wait)
}

// Returns none if the forecast time isn't here, even if it went during the wait. Making its folder
// again would undo a retirement.
pub fn Shelf.take_turn_unless_retired(self, forecast_time: Hour, wait: Duration) -> Turn? {
  claim if succeeds and result is some(turn) { holds_lock(turn, forecast_time) }
  claim if succeeds and result is none {
    last io.Folder.exists(_, "{forecast_time}") returned false
  }

  @lock(forecast_time, wait) catch e {
    if @root.exists("{forecast_time}") { fail e }
    return none
  }
}

fn Shelf.lock(self, forecast_time: Hour, wait: Duration) -> Turn {
  claim if succeeds { holds_lock(result, forecast_time) }

  // On NFS, a lock on the folder itself might not keep out other machines.
  path = "{forecast_time}/.lock"
  lock = @root.open_to_write(path, durable: false)
  lock.lock(wait)

  // A file that was removed during the wait keeps nobody out.
  is_in_place = @root.stat(path) is some(named) and named.is_same_file(lock.stat())
  if not is_in_place { fail lock.error(:changed) }

  // Until the first publication has chosen a public folder, all the forecast times take turns.
  folder_lock = if pairing.is_tied(self) { none } else { some(@root.lock(wait)) }
  Turn { forecast_time, lock, folder_lock }
}

// Returns the terms that the edition has to keep. Any that were left by a deposit that failed bind
// nobody, until a piece has arrived under them.
pub fn Shelf.binding_terms(self, edition: Edition) -> Terms? {
  claim if succeeds {
    (last Shelf.terms(_, edition) returned saved and saved == result)
      or (result is none
        and Shelf.receipt(_, edition) returned none
        and last Shelf.waivers(_, edition) returned waived
        and waived.is_empty()
        and last Shelf.first_versions(_, edition) returned found
        and found.is_empty())
  }

  is_unused = @first_versions(edition).is_empty()
    and @receipt(edition) is none
    and @waivers(edition).is_empty()
  if is_unused { none } else { @terms(edition) }
}

// Saves the edition's terms, unless it's bound by some.
pub fn Shelf.start_edition(self, turn: Turn, terms: Terms) {
  require turn.forecast_time == terms.edition.forecast_time

  claim before io.Folder.save(_, to) {
    to == "{terms.edition.forecast_time}/run-{terms.edition.run}/terms.json"
      and last Shelf.binding_terms(_, terms.edition) returned none
  }

  @root.make_folders(edition_folder(terms.edition))
  if @binding_terms(terms.edition) is none {
    @root.save(terms_path(terms.edition), "{json.pretty(json.encode(terms))}\n")
  }
}

// Stores a copy of `source`, unless it has changed since it was `seen`, as it has if its job is
// still writing it. Returns false if the same bytes were there already.
pub fn Shelf.put(self, turn: Turn, deposit: Deposit, source: io.File, seen: io.Stat) -> Bool {
  require turn.forecast_time == deposit.edition.forecast_time

  // A piece is stored under its own name, run and forecast time, and never replaced.
  claim if succeeds {
    if result { io.Folder.save_with returned _ } else { have_same_bytes returned true }
  }

  claim before io.Folder.save_with(_, to) {
    to == "{deposit.edition.forecast_time}/run-{deposit.edition.run}/pieces/{deposit.name}"
      and last io.Folder.exists(_, to) returned false
  }

  // Only a correction stores a later version, so one whose file is lost fails here.
  if deposit.version > 1 or @has(deposit) {
    if not have_same_bytes(@open_piece(deposit), source) { fail Refusal.other_contents }
    return false
  }

  @root.make_folders(pieces_folder(deposit.edition))
  @store(deposit, source, seen)
  true
}

// Stores a copy of `source` as the piece's next version, and returns that.
pub fn Shelf.correct(
  self,
  turn: Turn,
  piece: PieceId,
  source: io.File,
  seen: io.Stat,
  reason: Reason,
  notices: [Notice],
) -> Deposit {
  require turn.forecast_time == piece.edition.forecast_time

  // No version that has counted is overwritten, though one that a crash left without a notice is.
  claim before Shelf.store(_, stored, _, _) {
    stored.edition == piece.edition
      and stored.name == piece.name
      and stored.version == piece.newest(notices).version + 1
  }

  // The correction takes effect only once its file is stored.
  claim before Shelf.add_notice(_, _, earlier, notice) {
    Shelf.store returned _
      and earlier == notices
      and notice == piece.newest(notices).notice(:corrected, reason)
  }

  claim if succeeds {
    Shelf.store(_, result) returned _ and Shelf.add_notice returned _
  }

  replaced = piece.newest(notices)
  next = Deposit { ..replaced, version: replaced.version + 1 }
  @root.make_folders(edition_folder(next.edition))
  @root.make_folders(version_folder(next))
  @store(next, source, seen)
  @add_notice(turn, notices, replaced.notice(:corrected, reason))
  next
}

fn Shelf.store(self, deposit: Deposit, source: io.File, seen: io.Stat) {
  claim before io.Folder.save_with(_, to) { to == "{stored_in(deposit)}/{deposit.name}" }

  @root.save_with(piece_path(deposit), add => {
    source.read_with(chunk => add(chunk))
    if source.stat() != seen { fail source.error(:changed) }
  })
}

pub fn Shelf.has(self, deposit: Deposit) -> Bool { @root.exists(piece_path(deposit)) }

pub fn Shelf.has_bytes(self, deposit: Deposit, source: io.File) -> Bool {
  claim if succeeds and result { have_same_bytes returned true }

  @has(deposit) and have_same_bytes(@open_piece(deposit), source)
}

const chunk_size = 64 * 1024

// Fails with `busy` if `source` gets shorter meanwhile, as copying it would.
fn have_same_bytes(stored: io.File, source: io.File) -> Bool {
  size = stored.size()
  if source.size() != size { return false }
  var buffer = List.filled(min(chunk_size, size), u8(0))
  for at in 0..size by chunk_size {
    edit chunk = buffer[..min(chunk_size, size - at)]
    if source.read_at(at, edit chunk) < chunk.size { fail source.error(:busy) }
    if stored.read_exact(at, chunk.size) != chunk { return false }
  }

  true
}

// Returns the corrections and withdrawals that have taken effect, oldest first.
pub fn Shelf.notices(self, forecast_time: Hour) -> List<Notice> {
  layout.notices_in(@root, forecast_time)
}

// A notice can be there without being durable, if its writer was killed.
pub fn Shelf.make_notices_durable(self, turn: Turn) { @root.sync("{turn.forecast_time}") }

// This one save is what makes a correction or a withdrawal take effect.
pub fn Shelf.add_notice(self, turn: Turn, earlier: [Notice], notice: Notice) {
  @root.save(notices_path(turn.forecast_time), versioning.encode(earlier + [notice]))
}

// Puts back any notices that this copy has lost, in case the readers' copy is lost next.
pub fn Shelf.keep_notices(self, turn: Turn, notices: [Notice]) {
  if notices.is_empty() or @notices(turn.forecast_time) == notices { return }
  @root.save(notices_path(turn.forecast_time), versioning.encode(notices))
}

// Returns the last revision that was sealed. It's kept here so that clearing out the public folder
// doesn't get old editions published again.
pub fn Shelf.receipt(self, edition: Edition) -> RevisionNumber? {
  path = receipt_path(edition)
  text = @root.read(path) catch io.Error { reason: :missing, .. } { return none }
  number = text.trim_end().to_int() else fail bad_file(@root, path, "it isn't a number")
  RevisionNumber.of(number) else fail bad_file(@root, path, "it isn't a revision's number")
}

pub fn Shelf.save_receipt(self, turn: Turn, edition: Edition, number: RevisionNumber) {
  require turn.forecast_time == edition.forecast_time

  @root.save(receipt_path(edition), "{number}\n")
}

fn receipt_path(edition: Edition) -> Text { "{edition_folder(edition)}/receipt" }
fn terms_path(edition: Edition) -> Text { "{edition_folder(edition)}/terms.json" }
fn pieces_folder(edition: Edition) -> Text { "{edition_folder(edition)}/pieces" }
fn waivers_folder(edition: Edition) -> Text { "{edition_folder(edition)}/waived" }
fn piece_path(deposit: Deposit) -> Text { "{version_folder(deposit)}/{deposit.name}" }

fn version_folder(deposit: Deposit) -> Text {
  if deposit.version == 1 { return pieces_folder(deposit.edition) }
  "{edition_folder(deposit.edition)}/v{deposit.version}"
}

pub spec fn stored_in(deposit: Deposit) -> Text {
  own = deposit.edition
  if deposit.version == 1 {
    "{own.forecast_time}/run-{own.run}/pieces"
  } else {
    "{own.forecast_time}/run-{own.run}/v{deposit.version}"
  }
}

// Whether the edition's pieces were looked for, and all that are in force are among `deposits`.
spec fn was_gathered(edition: Edition, notices: [Notice], deposits: [Deposit]) -> Bool {
  any Shelf.in_force(_, asked, heeded) returned found {
    asked == edition and heeded == notices and every deposit in found { deposits.has(deposit) }
  }
}

// Whether the turn holds this forecast time's lock file, by the very handle that was locked.
spec fn holds_lock(turn: Turn, forecast_time: Hour) -> Bool {
  turn.forecast_time == forecast_time
    and last io.File.lock(locked, _, false) returned _
    and identical(locked, turn.lock)
    and any io.Folder.open_to_write(_, path) returned opened {
      path == "{forecast_time}/.lock" and identical(opened, turn.lock)
    }
}
