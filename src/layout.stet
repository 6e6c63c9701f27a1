// What the shared and the public folder have in common: a folder for each forecast time, with its
// notices and a folder for each run.
import io
import json
import ./hours { Hour }
import ./policy { Edition }
import ./versioning { Notice }

// A file that was read, but doesn't hold what it should.
pub data BadFile { path: Text, problem: Text }

pub BadFile is Shown {
  fn text(self) -> Text { "{@path}: {@problem}" }
}

pub fn bad_file(root: io.Folder, path: Str, problem: Str) -> BadFile {
  BadFile { path: root.name_of(path), problem }
}

pub fn edition_folder(edition: Edition) -> Text { "{edition.forecast_time}/run-{edition.run}" }

pub fn notices_path(forecast_time: Hour) -> Text { "{forecast_time}/notices.json" }

pub fn notices_in(root: io.Folder, forecast_time: Hour) -> List<Notice> {
  path = notices_path(forecast_time)
  text = root.read(path) catch io.Error { reason: :missing, .. } { return [] }
  json.decode_saved<List<Notice>>(text) catch e { fail bad_file(root, path, "{e}") }
}

// A folder that hasn't been made yet has no names.
pub fn names_in(root: io.Folder, folder: Str) -> List<Text> {
  root.list_names(folder) catch io.Error { reason: :missing, .. } { [] }
}

// Returns the editions that have a folder for this forecast time, newest first.
pub fn editions_in(root: io.Folder, forecast_time: Hour) -> List<Edition> {
  runs = names_in(root, "{forecast_time}").filter_map(name => copy try name.strip_prefix("run-"))
  hours.newest_first(runs).map(run => Edition { forecast_time, run })
}

// A forecast time's folder has this before its name while it's being retired.
pub const retired_prefix = ".retired-"

// One that's half retired counts, so that the job can be finished.
pub fn has_forecast_time(root: io.Folder) -> Bool {
  root.list_names().any(name => hours.parse(name.trim_prefix(retired_prefix)) is not none)
}
