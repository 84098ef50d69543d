// Counts the shapes of each size, in one pass for each. In a pass, threads take whole partitions,
// remove their duplicates, and grow each distinct shape into the next size's partitions. So a shape
// is stored once, and only until it has been counted.
import io
import tasks
import ./dedupe
import ./fitting { Sides }
import ./growth { Grower }
import ./key_table { KeyTable, Slots }
import ./packing
import ./partition { Part, Partition, Tail, max_parts, max_split_bits }
import ./scatter { Scatter }
import ./shape { Cubes }
import ./spill
import ./store { Ledger, Store }
import ./workers { Workers }

pub data Plan {
  cubes: Cubes,
  workers: Workers,
  budget_bytes: Size,
  table_slots: Slots,
  progress_interval: Duration = forever,  // how often to say how far a pass has got
  box: Sides? = none,                     // only the shapes that fit it count
  mirror: Bool = false,                   // a shape and its mirror image count as one
}

// Hands out one size's partitions, and adds up the counts.
locked port Pass = Tally { next_part, add, progress }

type Tally { handed_out: Size = 0, finished: Size = 0, shapes: Size = 0 }

data Progress { finished: Size, shapes: Size }

fn Tally.next_part(edit self) -> Part? {
  // Each partition is handed out once, and none is left out.
  claim match result {
    some(part) => part == old @handed_out and @handed_out == part + 1
    none => @handed_out == old @handed_out and @handed_out >= 256
  }

  part = try Part.of(@handed_out)
  @handed_out += 1
  part
}

fn Tally.add(edit self, shapes: Size) {
  @finished += 1
  @shapes += shapes
}

fn Tally.progress(self) -> Progress { Progress { finished: @finished, shapes: @shapes } }

// Reports each size's count as soon as it's complete. Spill files go in `folder`, and with none,
// the keys have to fit the budget. Each of the last size's shapes is passed to `visit_last` once,
// by whichever thread counts it.
pub fn run<E: Copy>(
  folder: read io.Folder?,
  plan: Plan,
  visit_last: concurrent fn(Partition, [Tail]) fails E,
  report: fn(Cubes, Size) fails E,
) {
  claim before Ledger.new(budget_bytes) { budget_bytes == plan.budget_bytes }
  claim before Ledger.new(_, can_spill) { can_spill == (folder is not none) }

  with Store = Ledger.new(plan.budget_bytes, can_spill: folder is not none) {
    var seed = Scatter.new(folder, Partition.whole(1), max_split_bits)
    seed.add_keys([packing.one_cube_key])
    seed.finish()

    for cubes in 1..=plan.cubes { report(cubes, run_pass(folder, plan, cubes, visit_last)) }
  }
}

// Counts the stored shapes of one size. Unless it's the last, their children take their place.
fn run_pass<E: Copy>(
  folder: read io.Folder?,
  plan: Plan,
  cubes: Cubes,
  visit_last: concurrent fn(Partition, [Tail]) fails E,
) -> Size {
  with Pass = Tally {} {
    tasks.cancel_when(
      () => plan.workers.run(() => work(folder, plan, cubes, visit_last)),
      () => keep_logging_progress(cubes, plan.progress_interval),
    )

    Pass.progress().shapes
  }
}

// One thread's share of a pass.
fn work<E>(
  folder: read io.Folder?,
  plan: Plan,
  cubes: Cubes,
  visit_last: fn(Partition, [Tail]) fails E,
) {
  // It fails if a spill file is found damaged or can't be read. No helper swallows that.
  claim if succeeds { spill.consume never failed }

  if cubes == plan.cubes { return count_partitions(folder, plan, cubes, visit_last) }

  var grower = Grower.new(cubes, plan.box, plan.mirror)
  var children = Scatter.new(folder, Partition.whole(cubes + 1), max_split_bits)
  count_partitions(folder, plan, cubes, (source, tails) => {
    source.with_keys(tails, parents => grower.grow(parents, grown => children.add_keys(grown)))
  })

  children.finish()
}

// Takes partitions until none is left, and passes on their distinct keys.
fn count_partitions<E>(
  folder: read io.Folder?,
  plan: Plan,
  cubes: Cubes,
  visit: fn(Partition, [Tail]) fails E,
) {
  claim if succeeds { spill.consume never failed }
  claim before dedupe.each_distinct(_, _, table) { table.max_slots == plan.table_slots }

  var table = KeyTable.new(plan.table_slots)
  while Pass.next_part() is some(part) {
    var shapes: Size = 0
    source = Partition.whole(cubes).part(max_split_bits, part)
    dedupe.each_distinct(folder, source, edit table, (piece, tails) => {
      shapes += tails.size
      visit(piece, tails)
    })

    Pass.add(shapes)
  }
}

// Runs beside the threads until it's canceled, since one partition can take many intervals.
fn keep_logging_progress(cubes: Cubes, interval: Duration) {
  while tasks.sleep(interval) is :woke { log_progress(cubes) }
}

fn log_progress(cubes: Cubes) {
  progress = Pass.progress()
  percent = 100 * progress.finished / max_parts
  megabytes = Store.total_spilled() >> 20
  Log.line(
    "{cubes} cubes: {percent}% done, {progress.shapes} shapes so far, {megabytes} MiB spilled in all"
  )
}
