// Lets whoever can enter the shared or the public folder read what's put there. That's made
// readable by all, so the folder's own permissions decide, whatever a job's user and group are.
import file_details
import io
import unix { FileInfo, Metadata, Process, ProcessControl }
import ./hours { Hour }
import ./layout { bad_file, notices_path }

// From here on, the umask only says who else may write.
pub fn relax_umask() {
  inherited = ProcessControl.umask(0o022)
  _ = ProcessControl.umask(inherited & 0o022)
}

// Fails if this folder has a default ACL that would lock readers out, since that overrides the
// umask.
pub fn check_default_acl(root: io.Folder) { check_default_acl_within(root, root) }

fn check_default_acl_within(root: io.Folder, folder: io.Folder) {
  acl = match FileInfo.get_attribute(folder.handle, "system.posix_acl_default") {
    :ok(bytes) => bytes
    :failed(:missing | :unsupported) => return
    :failed(reason) => fail folder.error("", reason)
  }

  found = file_details.metadata_of(folder)
  group = if (found.mode & setgid) != 0 { found.group } else { Process.group() }
  needed = needed_mode(file_details.metadata_of(root), Process.user(), group)
  if (inherited_mode(acl) & needed) != needed {
    fail bad_file(folder, "", "its default ACL would keep new files from readers")
  }
}

const setgid = 0o2000

// Returns the mode that a default ACL gives a new folder. After a header, each entry has a tag,
// permissions and an id, and they're sorted by tag.
fn inherited_mode(acl: [u8]) -> Int {
  var owner = 0, group = 0, others = 0
  for at in 4..acl.size - 7 by 8 {
    allowed = Int(acl[at + 2] & 7)
    match acl[at] {
      0x01 => owner = allowed
      0x04 | 0x10 => group = allowed  // A mask takes the group's place.
      0x20 => others = allowed
      else => {}
    }
  }

  owner * 0o100 + group * 0o010 + others
}

// Returns the least mode that lets all who can enter `top` read a folder with this user and group.
fn needed_mode(top: Metadata, user: Int, group: Int) -> Int {
  if (top.mode & 0o001) != 0 { return 0o555 }
  if (top.mode & 0o010) != 0 {
    return if group == top.group { 0o550 } else { 0o555 }
  }

  if top.user == user or top.user == 0 { 0o500 } else { 0o555 }
}

// An older build may have left things unreadable. A save keeps a file's mode, as a hard link does,
// so these are made readable before anything is built on them. That needs no turn, so a name may
// vanish.

pub fn make_forecast_time_readable(root: io.Folder, forecast_time: Hour) {
  make_folder_readable(root, "{forecast_time}")
  _ = make_readable(root, notices_path(forecast_time))
}

// This is for a folder that's going to get something new.
pub fn make_folder_readable(root: io.Folder, path: Str) {
  if not make_readable(root, path) { return }
  folder = root.subfolder(path) catch io.Error { reason: :missing, .. } { return }
  check_default_acl_within(root, folder)
}

pub fn make_tree_readable(root: io.Folder, path: Str) {
  if not make_readable(root, path) { return }
  for name in layout.names_in(root, path) {
    // A hidden file is one that's still being saved.
    if not name.starts_with(".") { make_tree_readable(root, "{path}/{name}") }
  }
}

// Returns whether it's a folder that readers can now enter. What even its owner can't read was shut
// on purpose, and is left so.
fn make_readable(root: io.Folder, path: Str) -> Bool {
  found = file_details.metadata_in(root, path) else return false
  if found.kind is not :file | :folder or (found.mode & 0o400) == 0 { return false }

  readable = if found.kind == :folder { 0o555 } else { 0o444 }
  needed = needed_mode(file_details.metadata_of(root), found.user, found.group) & readable
  if (found.mode & needed) != needed {
    file_details.set_metadata(root, path, mode: found.mode | readable) catch e {
      if e.reason == :missing { return false }
      fail bad_file(root, path, "readers are locked out, and this user can't change its mode")
    }
  }

  found.kind == :folder
}
