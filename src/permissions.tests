import system { FakeDisk }

with Fs, Disk, FileInfo, FileControl = FakeDisk.new()

test "a file that can't keep its group gives others only what everyone had" {
  // An ACL may shut out one person, whatever the mode says.
  (old_mode, has_acl, new_mode) =
    each((0o664, false, 0o644), (0o604, false, 0o600), (0o664, true, 0o600))
  io.save("old", "")
  file_details.chmod("old", old_mode)
  Fs.user = 1000
  Fs.group = 1000
  (source, target) = (io.open("old"), io.create_new("new", replacing: none))

  // The fake disk can't hold an ACL.
  if has_acl {
    FileInfo.read_attributes.answer_next(:ok([copy access_acl.bytes]))
  }

  expect not copy_to_file(source, target)
  expect file_details.metadata_of(target).mode == new_mode
}
