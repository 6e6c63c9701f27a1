// The readers' copy of a forecast time's notices.
part of public

// Returns the notices that readers have been given.
pub fn Public.notices(self, forecast_time: Hour) -> List<Notice> {
  layout.notices_in(@root, forecast_time) catch io.Error { reason: :is_folder | :not_folder, .. } {
    []
  }
}

// Brings the readers' copy of the notices up to date.
pub fn Public.post_notices(self, turn: Turn, notices: [Notice]) {
  claim before io.Folder.save(_, to, saved) {
    to == "{turn.forecast_time}/notices.json"
      and last versioning.encode(notices) returned encoded
      and saved == encoded.bytes
  }

  if notices.is_empty() { return }
  (path, text) = (notices_path(turn.forecast_time), versioning.encode(notices))
  @root.make_folders("{turn.forecast_time}")
  posted = @root.read(path) catch io.Error { reason: :missing, .. } { [] }
  if posted == text.bytes {
    @root.sync("{turn.forecast_time}")  // Whoever saved them may have been killed before this.
  } else {
    @root.save(path, text)
  }
}
