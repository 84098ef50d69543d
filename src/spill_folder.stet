// A run that may spill has a folder of its own, which is removed however the count ends.
import file_changes
import io
import ./command_line { Options }
import ./stopping

// Lends the work the run's folder, or none with --no-spill.
pub fn lend<E>(options: Options, work: fn(read io.Folder?) fails E) {
  if options.no_spill { return work(none) }

  place: Path = if options.spill is some(given) { "{given.setting()}" } else { io.temp_folder() }
  file_changes.with_temp_folder_in(place, (name, folder) => work(folder) catch failure {
    remove(folder, "{place}/{name}")
    fail failure
  })
}

// std would remove the folder, but it blocks the thread meanwhile, and may give its last step only
// 30 s. It still tries again if this fails, and reports what's left.
fn remove(folder: io.Folder, path: Path) {
  stopping.finish_aside(() => {
    for name in folder.list_names() { folder.remove_tree(name, durable: false) }
    _ = io.remove_folder_if_empty(path, durable: false)
  }) catch _ {}
}
