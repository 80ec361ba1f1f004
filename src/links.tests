import system { FakeDisk }
import ./fake_disk { put_file }

with Fs, Disk, FileInfo, FileControl = FakeDisk.new()

fn link(at: Str, target: Str) { file_details.make_symlink(on_disk(target), on_disk(at)) }

fn fill_disk() {
  put_file("library/guide.txt")
  put_file("past/Cases/.rollover", "student")
  put_file("past/Cases/Ana/plan.txt")
  put_file("past/Forms/blank.txt")
  put_file("scans/ana.pdf")
  link("past/Cases/Scans", "/here/scans")
}

fn verdict(target: Str) -> Text {
  var tracer = Tracer.new()
  { tracer.clear(tracer.resolve("/here", target)).path } catch Hazard(hazard) { "{hazard}" }
}

test "a link is followed to its real path" {
  fill_disk()
  link("first", "past/../second/.")
  link("second", "/here/library/")
  expect verdict("first/guide.txt") == "/here/library/guide.txt"
  expect verdict("past/Forms") == "/here/past/Forms"
}

test "a link can't lead to, into, through or above a student folder" {
  fill_disk()
  link("hop", "past/Cases/Ana")
  target = each(
    "past/Cases",
    "past/Cases/Ana/plan.txt",
    "past/Cases/Scans/ana.pdf",
    "past",
    "hop/plan.txt",
    "/",
  )
  expect verdict(target) == "student_material"
}

test "an original can't hold a link to student material, however many links away" {
  fill_disk()
  link("library/forms", "../past/Forms")
  link("past/Forms/back", "../../library")
  expect verdict("library") == "/here/library"
  link("past/Forms/example", "../Cases/Ana/plan.txt")
  expect verdict("library") == "student_material"
}

test "every name of a file in the original has to be found there" {
  fill_disk()
  file_details.make_hard_link("library/guide.txt", "library/copy.txt")
  expect verdict("library") == "/here/library"
  file_details.make_hard_link("past/Cases/Ana/plan.txt", "library/example.txt")
  link("library/counted twice", "example.txt")
  expect verdict(each("library", "library/example.txt")) == `hard_link("/here/library/example.txt")`
}

test "a link that leads nowhere is broken" {
  fill_disk()
  link("loop", "loop")
  expect verdict(each("loop", "missing", "library/guide.txt/more")) == "broken"
}

test "an original that can't be checked gets no link" {
  fill_disk()
  match each(0..4) {
    0 => link("library/later", "../spring/../past/Cases")
    1 => put_file("library/.rollover", "studnet")
    2 => put_file("library/.rollover.txt", "student")
    else => file_details.chmod("library", 0)
  }

  expect verdict("library").starts_with("unchecked(\"/here/library/")
}

test "a student mark under the wrong name stops a link to what's in its folder" {
  fill_disk()
  put_file(
    "library/.rollover.txt",
    each("student", "student\nDo not copy", "s\0t\0u\0d\0e\0n\0t\0"),
  )
  expect verdict("library/guide.txt")
    == `unchecked("/here/library/.rollover.txt", "it looks like a misnamed mark")`
}

test "a misnamed mark that doesn't say student stops no link through its folder, listable or not" {
  fill_disk()
  put_file("library/rollover", each("#!/bin/sh", "carry", "student advice\nfor students"))
  file_details.chmod("library", each(0o755, 0o111))
  expect verdict("library/guide.txt") == "/here/library/guide.txt"
}

test "no link goes through a mark with a carriage return in the middle of a line" {
  fill_disk()
  put_file("past/Cases/.rollover", "dates from registration\rstudent\r")
  expect verdict("past/Cases/Ana/plan.txt").starts_with(`unchecked("/here/past/Cases/.rollover"`)
}

test "a mark that's a link or a folder isn't taken for no mark" {
  fill_disk()
  if each(true, false) {
    link("library/.rollover", "../past/Cases/.rollover")
  } else {
    put_file("library/.rollover/student")
  }

  expect verdict("library/guide.txt")
    == `unchecked("/here/library/.rollover", "it isn't a plain file")`
}

test "a second link to the same place gets the same answer" {
  fill_disk()
  var tracer = Tracer.new()
  for _ in 0..2 {
    expect tracer.clear("/here/past") fails Hazard.student_material
    expect tracer.clear("/here/library").path == "/here/library"
  }
}
