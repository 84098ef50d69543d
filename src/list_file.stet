// Saves the list of the last size's shapes, which every thread adds to as it counts them.
import cli
import io
import semaphore
import tasks
import ./census { Plan }
import ./draft
import ./listing
import ./packing { ShapeKey }
import ./shape { Cubes }
import ./stopping

locked port Listed = draft.Writer { add, summary }

// Threads queue here to add to the list. If hundreds wait for its lock, they take thrice as long.
locked port ListTurn = semaphore.Semaphore

// Runs the census, and saves its last size's shapes if there's a file to list them in.
pub fn count_and_save<E: Copy>(
  folder: read io.Folder?,
  plan: Plan,
  list: cli.File?,
  report: fn(Cubes, Size) fails E,
) {
  claim if succeeds { list is none or io.rename returned _ }

  match list {
    some(name) => draft.save(name.setting(), file => count_into(file, folder, plan, report))
    none => census.run(folder, plan, (_, _) => {}, report)
  }
}

// The file has to be empty. Returns what it should then hold.
fn count_into<E: Copy>(
  file: io.File,
  folder: read io.Folder?,
  plan: Plan,
  report: fn(Cubes, Size) fails E,
) -> draft.Summary {
  with Listed = draft.Writer.new(), ListTurn = semaphore.Semaphore.new(1) {
    census.run(
      folder,
      plan,
      (source, tails) => source.with_keys(tails, keys => add_lines(file, plan, keys)),
      report,
    )
    Listed.summary()
  }
}

fn add_lines(file: io.File, plan: Plan, keys: [ShapeKey]) {
  stopping.stop_if_canceled()
  lines = listing.lines(keys, plan.cubes, plan.mirror)
  semaphore.with_permit(ListTurn, () => Listed.add(file, lines)) catch tasks.CancelReason(_) {
    fail stopping.Stopped {}
  }
}
