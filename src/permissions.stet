// Gives a new item the old one's permissions, so that a private folder is private next term too.
import file_details { Opened }
import io
import unix
import ./gates { Gate, Right }

const access_acl = "system.posix_acl_access"

// The ACL that a folder hands down to what's created in it.
const default_acl = "system.posix_acl_default"

fn has_attribute(item: any Opened, name: Str) -> Bool {
  names = file_details.attributes(item) catch io.Error { reason: :unsupported, .. } { [] }
  names.any(found => found == name.bytes)
}

// Returns false if this user can't give the item its old group. Then nobody but its new owner has
// more access than before, and some may have less.
pub fn copy_to_file(from: any Opened, to: any Opened) -> Bool {
  if file_details.copy_permissions(from, to) { return true }

  mode = file_details.metadata_of(from).mode
  everyone = if has_attribute(from, access_acl) { 0 } else { (mode >> 3) & mode & 0o7 }
  file_details.set_metadata(to, mode: (mode & 0o700) | (everyone << 3) | everyone)
  false
}

// Returns false as `copy_to_file` does.
pub fn copy_to_folder(from: io.Folder, to: io.Folder) -> Bool {
  kept_group = copy_to_file(from, to)
  if kept_group and has_attribute(from, default_acl) {
    set_default_acl(to, read_acl(from, default_acl))
  } else if has_attribute(to, default_acl) {
    // It came from the folder above the new term. An empty one removes it.
    set_default_acl(to, [])
  }

  // The owner can always work in the new folder, even if the old term was archived as read-only.
  setgid_and_sticky = file_details.metadata_of(from).mode & if kept_group { 0o3000 } else { 0o1000 }
  file_details.set_metadata(
    to,
    mode: file_details.metadata_of(to).mode & 0o777 | setgid_and_sticky | 0o700,
  )
  kept_group
}

pub fn gate_of(folder: io.Folder, right: Right) -> Gate {
  metadata = file_details.metadata_of(folder)
  acl: List<u8> = if has_attribute(folder, access_acl) { read_acl(folder, access_acl) } else { [] }
  Gate.of(right, metadata.user, metadata.group, metadata.mode, acl)
}

fn read_acl(folder: io.Folder, name: Str) -> List<u8> {
  match FileInfo.get_attribute(folder.handle, name) {
    :ok(acl) => acl
    :failed(reason) => fail folder.error("", reason)
  }
}

fn set_default_acl(folder: io.Folder, acl: [u8]) {
  if FileControl.set_attribute(folder.handle, default_acl, acl) is :failed(reason) {
    fail folder.error("", reason)
  }
}
