import file_details
import system { FakeDisk }
import tasks
import ./draft_damage { Damage }

with Fs, Disk, FileInfo, FileControl = FakeDisk.new()

data Stopped {}

fn save_old() {
  io.make_folders("out")
  io.save("out/list", "old")
}

fn write_pieces(file: io.File, pieces: [Str]) -> Summary {
  var writer = Writer.new()
  for piece in pieces { writer.add(file, piece) }
  writer.summary()
}

fn write_new(file: io.File) -> Summary { write_pieces(file, ["ne", "w"]) }

fn holds_only(contents: Str) -> Bool {
  io.list_names("out") == ["list"] and io.read_text("out/list") == contents
}

test "the file is only replaced once its draft is whole" {
  save_old()
  save("out/list", file => {
    written = write_new(file)
    expect io.read_text("out/list") == "old"
    written
  })

  expect holds_only("new")
}

test "a failure leaves the older file, and no draft" {
  save_old()
  expect save("out/list", file => {
    _ = write_new(file)
    fail Stopped {}
  }) fails Stopped {}

  expect holds_only("old")
}

test "whichever step the disk fails, the failure names the file, and no part of it is left" {
  save_old()
  Fs.failing_changes = [each(0..10)]
  save("out/list", write_new) catch io.Error(e) {
    expect e.path == "out/list" and (holds_only("old") or holds_only("new"))
    return
  }

  expect holds_only("new")
}

test "what isn't an ordinary file in a folder that can be written is refused at once" {
  save_old()
  file_details.make_symlink("list", "out/link")
  file_details.make_symlink("nothing", "out/loose")
  file_details.make_pipe("out/pipe", 0o600)
  file_details.make_folder("locked", 0o500)
  name: Setting = each(
    "out",
    "out/",
    "out/link",
    "out/loose",
    "out/pipe",
    "/dev/null",
    "out/new/",
    "out/new/.",
    "out/list/",
    "out/list/x",
    "missing/x",
    "locked/x",
  )
  expect save(name, _ => fail Stopped {}) fails io.Error { .. }
  expect io.list_names("out") == ["link", "list", "loose", "pipe"]
}

test "two saves of one file leave each other's drafts alone, and the last to finish wins" {
  save_old()
  save("out/list", file => {
    save("out/list", other => write_pieces(other, ["other"]))
    write_new(file)
  })

  expect holds_only("new")
}

test "damage after any write is refused, even if later writes would cover it" (damage: Damage) {
  save_old()
  damaged_after = each(0..3)
  expect save("out/list", file => {
    var writer = Writer.new()
    for i in 0..3 {
      writer.add(file, "line {i}\n")
      if i == damaged_after { damage.apply("out") }
    }

    writer.summary()
  }) fails Damaged { file: "out/list" }

  expect holds_only("old")
}

test "a draft that takes several reads is checked to its last byte" {
  long = "x".repeat(2 * bytes_at_once + 1)
  io.make_folders("out")
  save("out/list", file => write_pieces(file, [long]))
  expect save("out/list", file => {
    written = write_pieces(file, [long])
    file.write_at(each(0, bytes_at_once, long.size - 1), "y")
    written
  }) fails Damaged { .. }

  expect holds_only(long)
}

// Changes a file's first byte a second after it has been read.
type LateDamage {}

LateDamage is Disk {
  forward open, open_like, open_to_change, open_above, save_target, draft, draft_in_turn, draft_like
  forward create_to_replace, publish, copy_range, read_at, write_at, sync, sync_yielding, resize
  forward reserve, truncate_and_reopen, size, stat_file, lock, is_locked, sync_parent, unlink
  forward keep_open, free_space, close, real_path

  fn read_at_yielding(
    self,
    file: system.OpenFile,
    at: Int,
    edit into: [u8],
  ) -> Disk.read_at_yielding {
    outcome = Disk.read_at_yielding(file, at, edit into)
    _ = tasks.sleep(1s)
    _ = Disk.write_at(file, 0, "x")
    outcome
  }
}

test "a draft that's damaged behind the check's reads is refused" {
  save_old()
  with Disk = LateDamage {} { expect save("out/list", write_new) fails Damaged { .. } }
  expect holds_only("old")
}

test "a cancel stops the reading back of a draft" {
  save_old()
  expect tasks.limit_waits(0s, () => check_contents(io.open("out/list"), Summary {
    size: 3,
  })) fails stopping.Stopped {}
}
