// Helpers for the tests that run the real main on a simulated machine. Unless they say otherwise,
// their editions are forecasts for 18Z on 7 January 2027, and a run is named by its hour that day.
// The next day's hours follow on, so its 06Z is "30".
import codec
import file_details
import io
import json
import sha256
import sim
import system
import time
import unix { Metadata }
import server/scenarios {
  CommandResult, checkpoint, move_clock, main_host, read_file, run_command, write_file,
}
import ./hours { Hour }
import ./manifest { Entry, File, Manifest }
import ./policy { Policy, Terms }
import ./samples

pub const public_06 = "public/2027-01-07T18Z/run-2027-01-07T06Z"
pub const shared_06 = "shared/2027-01-07T18Z/run-2027-01-07T06Z"
pub const shared_notices = "shared/2027-01-07T18Z/notices.json"
pub const other_contents = "that piece was already deposited, with other contents"

// Makes the folders, and sets the clock to 06:30, an hour before the 06Z run's deadline.
pub fn set_up() {
  write_file("shared/policy.json", samples.policy_json)
  write_file("public/index.html", "Forecasts")
  set_clock("06:30")
}

// Spells an hour as the program does, without using the program's code.
pub fn in_full(hour: Str) -> Text {
  number = hour.to_int() else panic("that's an hour")
  "2027-01-{(7 + number / 24).zero_pad(2)}T{(number % 24).zero_pad(2)}Z"
}

fn in_short(hour: Hour) -> Text {
  (hour.number - samples.hour("2027-01-07T00Z").number).zero_pad(2)
}

pub fn set_clock(time_of_day: Str) {
  (hour, some(minute)) = time_of_day.cut(':') else panic("that's a time")
  wanted = time.parse(in_full(hour).replace("Z", ":{minute}:00Z")) else panic("that's a time")
  move_clock(wanted - Moment.from_ms(checkpoint().at))
}

pub fn full_command(command: Str) -> Text { "--shared shared --public public {command}" }

pub fn run(command: Str) -> CommandResult { run_command(full_command(command)) }

// Takes a turn as flock(1) would, or returns none if someone else has it.
pub fn try_lock() -> io.Lock? {
  scenarios.main_host().run_function(() => {
    io.make_folders("shared/2027-01-07T18Z")
    lock: io.Lock? = io.lock("shared/2027-01-07T18Z/.lock", 0s) catch e {
      expect e.reason == :busy
      none
    }

    lock
  })
}

// Runs the test once for each of `work`'s file operations, of which there have to be fewer than
// `limit`. `work` is paused just before that operation, for up to `pause`, while `meanwhile` is
// called with its process. Returns both results. The second is none if `work` was never paused.
pub fn pause_at_each_step<A, B>(
  work: concurrent fn() -> A,
  meanwhile: concurrent fn(Int) -> B,
  limit: Int = 300,
  pause: Duration = 1m,
) -> (A, B?) {
  operation = each(1..=limit)
  results = sim.pause_at_file_operation(operation, pause, work, meanwhile)
  if operation == limit { expect results.1 is none }  // So no operation was left out.
  results
}

pub fn contents(piece: Str, run_hour: Str, hour: Str = "18", version: Int = 1) -> Text {
  "{piece} for {hour}Z from {run_hour}Z{version_label(version)}"
}

pub fn version_label(version: Int) -> Text {
  if version == 1 { "" } else { "v{version}" }
}

// Writes a producer's file, and returns the command that deposits it.
pub fn deposit_command(piece: Str, run_hour: Str, hour: Str = "18") -> Text {
  file = "jobs/{piece}-{run_hour}-{hour}"
  write_file(file, contents(piece, run_hour, hour))
  "deposit --run {in_full(run_hour)} --for {in_full(hour)} {piece} {file}"
}

// Returns a deposit of bytes that no version has had. They have the size of version 1.
pub fn wrong_deposit(piece: Str, run_hour: Str) -> Text {
  command = deposit_command(piece, run_hour)
  write_file("jobs/{piece}-{run_hour}-18", contents(piece, run_hour).upper_ascii())
  command
}

// Writes the file that readers should get as this version, and returns the command that hands it
// in.
pub fn correct_command(piece: Str, run_hour: Str, version: Int = 2, hour: Str = "18") -> Text {
  file = "jobs/{piece}-{run_hour}-{hour}{version_label(version)}"
  write_file(file, contents(piece, run_hour, hour, version))
  "correct --run {in_full(run_hour)} --for {in_full(hour)} --reason rerun {piece} {file}"
}

pub fn withdraw_command(piece: Str, run_hour: Str, hour: Str = "18") -> Text {
  "withdraw --run {in_full(run_hour)} --for {in_full(hour)} --reason faulty {piece}"
}

pub fn waive_command(piece: Str, run_hour: Str, hour: Str = "18") -> Text {
  "waive --run {in_full(run_hour)} --for {in_full(hour)} {piece}"
}

pub fn deposit(piece: Str, run_hour: Str, hour: Str = "18") -> Text {
  output_of(deposit_command(piece, run_hour, hour))
}

pub fn correct(piece: Str, run_hour: Str, version: Int = 2) -> Text {
  output_of(correct_command(piece, run_hour, version))
}

pub fn withdraw(piece: Str, run_hour: Str) -> Text { output_of(withdraw_command(piece, run_hour)) }

pub fn waive(piece: Str, run_hour: Str) -> Text { output_of(waive_command(piece, run_hour)) }

// Retires 18Z in the way that README.md shows, and returns whether that succeeded.
pub fn retire() -> Bool { run("retire --for 2027-01-07T18Z").exit_code == 0 }

// Runs a command, which has to succeed, and returns what was printed.
pub fn output_of(command: Str) -> Text {
  result = run(command)
  expect result == CommandResult { stdout: result.stdout }
  result.stdout
}

// Publishes revision 1 of the 06Z run, which borrows rain and omits temperature.
pub fn publish_partial() {
  _ = deposit("rain", "00")
  set_clock("07:30")
  _ = deposit("wind", "06")
}

// Publishes revision 1 of the 00Z run, and of the 06Z run, which borrows its rain. Both omit
// temperature.
pub fn publish_both() {
  publish_partial()
  _ = deposit("wind", "00")
}

// Each of these succeeds after `publish_both`.
pub fn each_command() -> Text {
  each(
    deposit_command("temperature", "06"),
    deposit_command("wind", "06", "12"),
    correct_command("rain", "00"),
    withdraw_command("wind", "06"),
    waive_command("rain", "06"),
    "seal",
    "status",
    "retire --for 2027-01-07T18Z",
  )
}

// Leaves revision 2 as its publisher would, if it stopped just before the rename.
pub fn seal_without_publishing() {
  publish_partial()
  _ = deposit("temperature", "06")
  rename("{public_06}/r2", "{public_06}/.r2")
}

// Writes an unpublished edition straight into the shared folder, under the policy that's there, as
// an older build would have left it.
pub fn write_waiting(run_hour: Str, pieces: [Str], hour: Str = "18") {
  folder = "shared/{edition_folder(run_hour, hour)}"
  write_file("{folder}/terms.json", json.encode(terms_of(run_hour, hour)))
  for piece in pieces {
    write_file("{folder}/pieces/{piece}", contents(piece, run_hour, hour))
  }
}

// Writes an edition and its revision 1 as a build from before there were versions would have left
// them. It has every piece, and those that are `borrowed` are the 00Z run's.
pub fn write_unversioned(run_hour: Str, borrowed: [Str] = []) {
  (terms, folder) = (terms_of(run_hour, "18"), edition_folder(run_hour, "18"))
  write_waiting(run_hour, ["wind", "rain", "temperature"].filter(name => not borrowed.has(name)))
  write_file("shared/{folder}/receipt", "1\n")

  var entries = List<Entry>()
  for piece in terms.pieces {
    maker = if borrowed.has(piece.name) { "00" } else { run_hour }
    (path, text) = ("pieces/{piece.name}", contents(piece.name, maker))
    write_file("public/{folder}/r1/{path}", text)
    entries.push(Entry {
      name: piece.name,
      status: if maker == run_hour { :fresh } else { :borrowed },
      from_run: samples.hour(in_full(maker)),
      version: none,
      file: File { path, bytes: text.size, sha256: codec.hex(sha256.sha256(text)) },
    })
  }

  write_file("public/{folder}/r1/manifest.json", json.encode(Manifest {
    forecast_time: terms.edition.forecast_time,
    run: terms.edition.run,
    revision: 1,
    published_at: terms.deadline,
    partial: not borrowed.is_empty(),
    pieces: entries,
  }))
}

fn terms_of(run_hour: Str, hour: Str) -> Terms {
  edition = samples.edition(in_full(hour), in_full(run_hour))
  text = read_file("shared/policy.json") else panic("there's a policy")
  json.decode<Policy>(text).terms_for(edition, edition.run.start())
}

fn edition_folder(run_hour: Str, hour: Str) -> Text { "{in_full(hour)}/run-{in_full(run_hour)}" }

// Returns the output that has these lines about one run's edition.
pub fn says(run_hour: Str, lines: [Str], hour: Str = "18") -> Text {
  lines.map(line => "{in_full(hour)} from run {in_full(run_hour)}: {line}\n").join("")
}

pub fn failure(exit_code: Int, message: Str) -> CommandResult {
  CommandResult { exit_code, stderr: "lastpiece: {message}\n" }
}

// The scene's `read_file` knows a file with several hard links by only one of its names.
pub fn read_public(path: Str) -> Text? {
  main_host().run_function(() => {
    text: Text? = io.read_text(system.any_path(path)) catch e {
      expect e.reason == :missing
      none
    }

    text
  })
}

// Reads a revision as a reader would, checks each file against its manifest and its producer's, and
// returns its labels, as in "wind:06 rain:00v2 temperature:-". It's none if there's no manifest.
pub fn revision(run_hour: Str, number: Int, hour: Str = "18") -> Text? {
  folder = "public/{edition_folder(run_hour, hour)}/r{number}"
  listed = json.decode_saved<Manifest>(try read_public("{folder}/manifest.json")) catch e {
    panic("{e}")
  }

  expect "{listed.forecast_time} {listed.run}" == "{in_full(hour)} {in_full(run_hour)}"
  expect listed.revision == number
  var labels = List<Text>()
  for entry in listed.pieces {
    stored = read_public("{folder}/pieces/{entry.name}")
    (some(file), some(from_run)) = (entry.file, entry.from_run) else {
      expect entry.status == :omitted and stored is none and entry.version is none
      labels.push("{entry.name}:-")
      continue
    }

    from_hour = in_short(from_run)
    version = entry.version else panic("a new manifest gives each file's version")
    expected = contents(entry.name, from_hour, hour, version)
    expect stored == expected and file.path == "pieces/{entry.name}"
    expect file.bytes == expected.size and file.sha256 == codec.hex(sha256.sha256(expected))
    expect entry.status == if from_run == listed.run { :fresh } else { :borrowed }
    labels.push("{entry.name}:{from_hour}{version_label(version)}")
  }

  labels.join(" ")
}

// Returns the run and the revision that a reader finds through the latest link, as in "06 r2".
pub fn latest(hour: Str = "18") -> Text? {
  text = try read_public("public/{in_full(hour)}/latest/manifest.json")
  listed = json.decode_saved<Manifest>(text) catch e { panic("{e}") }
  "{in_short(listed.run)} r{listed.revision}"
}

// Says what a reader finds of the 06Z run, having checked that each revision is whole.
pub fn public_view() -> List<Text?> {
  for number in 1..=3 {
    exists = is_folder("{public_06}/r{number}")
    expect exists == (revision("06", number) is not none)
  }

  [revision("06", 1), revision("06", 2), revision("06", 3), latest()]
}

// Returns what the latest link says, even if there's nothing there.
pub fn link() -> Text? {
  main_host().run_function(() => {
    target = file_details.link_target("public/2027-01-07T18Z/latest") catch e {
      expect e.reason == :missing
      return none
    }

    target.into_text()
  })
}

// Returns the notices that a reader finds, as in "00 rain 1 corrected: rerun", or none if there's
// no such file.
pub fn notices(hour: Str = "18") -> List<Text>? {
  read_notices(hour) catch e { panic("{e}") }
}

fn read_notices(hour: Str) -> List<Text>? {
  listed = json.parse(try read_public("public/{in_full(hour)}/notices.json"))
  var lines = List<Text>()
  for notice in listed.root().items() {
    piece = "{in_short(samples.hour(notice.at("run").text()))} {notice.at("piece").text()}"
    news = "{notice.at("action").text()}: {notice.at("reason").text()}"
    lines.push("{piece} {notice.at("version").int()} {news}")
  }

  lines
}

pub fn all_files() -> Map<Text, List<u8>> {
  var files = main_host().edit_disk(disk => disk.files)

  // The fake disk also lists a file that's been removed while it's open, under a name like this.
  files.retain((path, _) => path.get(0) != 0)
  files
}

// Returns the mode of everything that's in the working folder, and the files' contents.
pub fn snapshot() -> (Map<Text, Int>, Map<Text, List<u8>>) {
  (Map.of(details_below(".").entry_list(), entry => (entry.key, entry.value.mode)), all_files())
}

pub fn details_below(folder: Str) -> Map<Text, Metadata> {
  main_host().run_function(() => {
    root = io.Folder.open_to_read(system.any_path(folder))
    var found = Map<Text, Metadata>()
    for entry in root.walk("", _ => true) {
      found[entry.name] = file_details.metadata_in(root, entry.name) else panic("it was listed")
    }

    found
  })
}

// Returns all that either folder has of 18Z, even under a hidden name.
pub fn remains() -> List<Text> {
  details_below(".").keys().filter(path => path.contains("2027-01-07T18Z"))
}

pub fn revision_count() -> Int {
  main_host().edit_disk(disk => disk.files.count((path, _) => {
    path.starts_with("public/") and path.ends_with("/manifest.json")
  }))
}

pub fn is_folder(path: Str) -> Bool { main_host().edit_disk(disk => disk.is_folder(path)) }

pub fn remove_tree(path: Str) {
  main_host().run_function(() => io.remove_tree(system.any_path(path)))
}

pub fn rename(from: Str, to: Str) {
  main_host().run_function(() => io.Folder.open_to_edit(".").rename(from, to))
}

// Sets the umask that commands start with.
pub fn set_umask(mask: Int) {
  main_host().edit_disk(disk => { disk.default_umask = mask })
}

// Returns all that's in the two folders which another user can't read.
pub fn unreadable() -> List<Text> {
  var paths = List<Text>()
  for folder in ["shared", "public"] {
    for path, found in details_below(folder) {
      needed = if found.kind == :folder { 0o555 } else { 0o444 }
      if (found.mode & needed) != needed { paths.push("{folder}/{path}") }
    }
  }

  paths
}

pub fn set_mode(path: Str, mode: Int) {
  main_host().run_function(() => file_details.chmod(system.any_path(path), mode))
}

pub fn make_symlink(target: Str, path: Str) {
  main_host().run_function(() => {
    file_details.make_symlink_below(io.Folder.open_to_edit("."), path, target)
  })
}
