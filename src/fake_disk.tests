// Puts files on the fake disk, whose working folder is /here.
import system { FakeDisk }

with Fs, Disk, FileInfo, FileControl = FakeDisk.new()

pub fn put_file(path: Str, contents: [u8] = "") { Fs.files[path] = copy contents }

// Puts a file in the old term, which is the folder "old".
pub fn put(path: Str, contents: [u8] = "") { put_file("old/{path}", contents) }
