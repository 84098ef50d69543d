// Writes a file as a draft beside it, which only takes the file's name once it's whole.
//
// std's saves do that too, but they remove the draft that a killed run left, and a run must never
// remove what another left.
import io
import system { Setting }
import tasks

// `fill` is given the draft, and threads may write to it at once. A file that can't be saved is
// refused before that. Failures name the file, and not its draft.
pub fn save<E>(name: Setting, fill: fn(io.File) fails E | io.Error) {
  // It renames and removes nothing but the draft that it made.
  claim before io.remove(removed) { io.create_new(removed) returned _ }
  claim before io.rename(moved) { io.create_new(moved) returned _ }

  // The draft only takes the file's name once it has been synced.
  claim before io.rename(_) { io.File.sync returned _ }
  claim if succeeds { io.rename returned _ }

  target: Path = "{name}"
  check_target(target)
  path: Path = "{name.parent_folder()}/polycubes-{Random.below(1 << 60).hex(15)}.partial"
  created = io.create_new(path, replacing: target) catch e { fail io.error(target, e.reason) }
  complete(io.File.of(created.into_handle(), target.display()), path, target, fill) catch failure {
    // After a signal, the threads may take longer to stop than `as_cleanup` allows.
    tasks.uncanceled(forever, () => io.remove(path, durable: false)) catch e {
      Log.line("polycubes: couldn't remove {e}")
    }

    fail failure
  }
}

// A rename would replace a link, a pipe or a device, and would only refuse a folder at the end.
fn check_target(target: Path) {
  if target.display().ends_with("/") { fail io.error(target, :is_folder) }
  found = io.stat_no_follow(target) else return
  match found.kind {
    :file => {}
    :folder => fail io.error(target, :is_folder)
    :link => fail io.error(target, :link)
    else => fail io.error(target, :not_file)
  }
}

fn complete<E>(
  take draft: io.File,
  path: Path,
  target: Path,
  fill: fn(io.File) fails E | io.Error,
) {
  fill(draft)
  draft.sync()
  draft.close()
  io.rename(path, target) catch e { fail io.error(target, e.reason) }
}
