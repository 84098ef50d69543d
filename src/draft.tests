import file_details
import system { FakeDisk }

with Fs, Disk, FileInfo, FileControl = FakeDisk.new()

data Stopped {}

fn save_old() {
  io.make_folders("out")
  io.save("out/list", "old")
}

fn write_new(file: io.File) {
  file.write_at(2, "w")
  file.write_at(0, "ne")
}

fn holds_only(contents: Str) -> Bool {
  io.list_names("out") == ["list"] and io.read_text("out/list") == contents
}

test "the file is only replaced once its draft is whole" {
  save_old()
  save("out/list", file => {
    write_new(file)
    expect io.read_text("out/list") == "old"
  })

  expect holds_only("new")
}

test "a failure leaves the older file, and no draft" {
  save_old()
  expect save("out/list", file => {
    write_new(file)
    fail Stopped {}
  }) fails Stopped {}

  expect holds_only("old")
}

test "whichever step the disk fails, the failure names the file, and no part of it is left" {
  save_old()
  Fs.failing_changes = [each(0..10)]
  save("out/list", write_new) catch e {
    expect e.path == "out/list" and (holds_only("old") or holds_only("new"))
    return
  }

  expect holds_only("new")
}

test "what isn't an ordinary file in a folder that can be written is refused at once" {
  save_old()
  file_details.make_symlink("list", "out/link")
  file_details.make_symlink("nothing", "out/loose")
  file_details.make_pipe("out/pipe", 0o600)
  file_details.make_folder("locked", 0o500)
  name: Setting = each(
    "out",
    "out/",
    "out/link",
    "out/loose",
    "out/pipe",
    "/dev/null",
    "out/new/",
    "out/new/.",
    "out/list/",
    "out/list/x",
    "missing/x",
    "locked/x",
  )
  expect save(name, _ => fail Stopped {}) fails io.Error { .. }
  expect io.list_names("out") == ["link", "list", "loose", "pipe"]
}

test "two saves of one file leave each other's drafts alone, and the last to finish wins" {
  save_old()
  save("out/list", file => {
    save("out/list", other => other.add("other"))
    write_new(file)
  })

  expect holds_only("new")
}
