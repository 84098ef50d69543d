import sim { Sim }
import system { FakeDisk, FakeLog }
import ./plain { Point }
import ./plain_blocks
import ./samples { key }
import ./spill

with Fs, Disk, FileInfo, FileControl = FakeDisk.new()

// OEIS A000162.
const published: List<Size> = [1, 1, 2, 8, 29, 166, 1023, 6922]

const roomy = Plan { cubes: 6, workers: Workers(1), budget_bytes: 1 << 30, table_slots: 1 << 17 }

fn ignore(_source: Partition, _tails: [Tail]) {}

fn count_into(edit counts: List<Size>, plan: Plan) {
  run(io.Folder.open_or_create("spill"), plan, ignore, (cubes, shapes) => {
    expect cubes == counts.size + 1
    counts.push(shapes)
  })
}

fn counts_of(plan: Plan) -> List<Size> {
  var counts = List<Size>()
  count_into(edit counts, plan)
  expect io.list_names("spill").is_empty()
  counts
}

test "the counts are those of the plain enumeration" {
  expect counts_of(Plan { ..roomy, cubes: 8 }) == plain.enumerate(8).map(shapes => shapes.size)
}

test "with a box, the counts are those of the plain enumeration's shapes that fit" {
  by_size = plain.enumerate(6)
  for (x, y, z) in [
    (1, 1, 1),
    (1, 4, 1),
    (3, 1, 2),
    (2, 2, 2),
    (4, 2, 2),
    (2, 3, 4),
    (18, 18, 18),
  ] {
    expect counts_of(Plan { ..roomy, box: Sides { x, y, z } })
      == by_size.map(shapes => shapes.count(points => plain.fits(points, (x, y, z))))
  }
}

test "the counts are the published ones" {
  expect counts_of(Plan { ..roomy, cubes: 8 }) == published
}

test "the counts don't depend on the threads, the budget or the table" {
  plan = Plan {
    cubes: 6,
    workers: Workers(each(1, 3)),
    budget_bytes: each(0, 400, 1 << 30),
    table_slots: each(2, 1024),
  }

  expect counts_of(plan) == published[..6]
}

test "the counts don't depend on the order in which threads run" {
  plan = Plan { cubes: 4, workers: Workers(3), budget_bytes: 40, table_slots: 2 }
  expect simulate(only: [], () => counts_of(plan)) == published[..4]
}

test "a damaged spill file stops the run before that size's count" {
  var counts = List<Size>()
  is_cut = each(true, false)
  plan = Plan { ..roomy, workers: Workers(each(1, 3)), budget_bytes: 0 }
  expect run(io.Folder.open_or_create("spill"), plan, ignore, (cubes, shapes) => {
    counts.push(shapes)
    if cubes == 4 {
      path: Path = "spill/{io.list_names("spill")[7]}"
      var bytes = io.read(path)
      if is_cut { bytes.truncate(bytes.size - 8) } else { bytes[9] ^= 1 }
      io.save(path, bytes)
    }
  }) fails spill.Damaged { .. }

  expect counts == published[..4]
}

test "whatever the disk does, a count that's reported is right" {
  var counts = List<Size>()
  plan = Plan { cubes: 4, workers: Workers(2), budget_bytes: 16, table_slots: 2 }
  simulate(() => {
    count_into(edit counts, plan) catch _ { return }
    expect counts.size == plan.cubes
  })

  expect counts == published[..counts.size]
}

// Returns the counts that a run with no spill folder reports before it ends or outgrows its budget.
fn counts_in_memory(plan: Plan) -> List<Size> {
  var counts = List<Size>()
  run(none, plan, ignore, (_, shapes) => counts.push(shapes)) catch store.OverBudget(_) {
    expect counts.size < plan.cubes
    return counts
  }

  expect counts.size == plan.cubes
  counts
}

test "with no spill folder, the counts are the same, whatever the threads and the table" {
  plan = Plan { ..roomy, workers: Workers(each(1, 3)), table_slots: each(2, 1024) }
  expect counts_in_memory(plan) == published[..6]
}

// The single cube takes 9 bytes, with its block's header.
test "with no spill folder, the keys may fill the budget to its last byte" {
  expect counts_in_memory(Plan { ..roomy, cubes: 1, budget_bytes: 9 }) == [1]
  expect counts_in_memory(Plan { ..roomy, cubes: 1, budget_bytes: 8 }).is_empty()
}

test "with no spill folder, a count that's reported is right on any budget" (budget_bytes: u8) {
  plan = Plan { cubes: 5, workers: Workers(each(1, 3)), budget_bytes, table_slots: 2 }
  counts = counts_in_memory(plan)
  expect counts == published[..counts.size]
}

test "threads that outgrow the budget together stop the run before that size's count" {
  plan = Plan { cubes: 4, workers: Workers(3), budget_bytes: 40, table_slots: 2 }
  expect simulate(only: [], () => counts_in_memory(plan)) == published[..2]
}

fn plain_children(parents: Set<List<Point>>) -> Set<List<Point>> {
  var children = Set<List<Point>>()
  for points in parents {
    for cell in plain.free_cells(points) {
      if not plain.is_skipped(points + [cell]) { children.add(plain.canonical(points + [cell])) }
    }
  }

  children
}

// Starts a census from the shape's grandparent, and runs two passes with every block on disk. So
// its children are grown, spilled, read back and used as parents, and theirs are spilled and read
// too.
fn check_two_passes(points: [Point], table_slots: Slots) {
  seed = parent_of(parent_of(points))
  cubes = seed.size
  plan = Plan { cubes: cubes + 2, workers: Workers(2), budget_bytes: 0, table_slots }
  children = plain_children(Set.of([copy seed]))
  folder = io.Folder.open_or_create("spill")
  var found = List<List<Point>>()
  with Store = Ledger.new(0) {
    var scatter = Scatter.new(folder, Partition.whole(cubes), max_split_bits)
    scatter.add_keys([key(seed), key(seed)])
    scatter.finish()
    expect run_pass(folder, plan, cubes, ignore) == 1
    expect not folder.list_names().is_empty()
    expect run_pass(folder, plan, cubes + 1, ignore) == children.size

    with Pass = Tally {} {
      count_partitions(folder, plan, cubes + 2, (source, tails) => {
        var keys = List.filled(tails.size, u64(0))
        source.restore_keys(tails, edit keys)
        found.extend(keys.map(each => plain.canonical(plain.points_of_key(each, cubes + 2))))
      })
    }
  }

  expect found.sorted() == plain_children(children).keys().sorted()
  expect found.has(plain.canonical(points)) and folder.list_names().is_empty()
}

// Returns a shape that has this one among its children.
fn parent_of(points: [Point]) -> List<Point> {
  for gone in points {
    rest = points.filter(point => point != gone)
    if plain.is_joined(rest) and not plain.is_skipped(rest + [gone]) { return rest }
  }

  panic("every shape has a parent that doesn't skip it")
}

type LargeCubes = Int where 15 <= it <= 18

test "the largest sizes go from growth to a spill file and back to parents" (
  choices: List<u8>,
  cubes: LargeCubes,
) {
  check_two_passes(plain.built_from(choices, cubes), 1024)
}

test "rods, blocks and rings of 15 to 18 cubes go through spill files and splits" {
  set_time_limit(120s)
  cubes = each(15..=18)
  ring = samples.rod(7) + [(0, 1, 0), (6, 1, 0)] + List.filled_by(9, i => (i, 2, 0))
  points = [samples.rod(18), samples.block(18), ring][each(0..3)]
  check_two_passes(points[..cubes], 2)
}

// Makes a partition take longer the more files it's split into, as the large ones do.
type SlowRemoval {}

const removal_time = 1s

SlowRemoval is FileControl {
  forward reopen, check_write_access_in, open_append, append, set_crash_log, set_crash_file
  forward make_pipe_in, remove_folder_in, rename_new_in, swap_in, link_in, symlink_in, any_link_in
  forward chmod_in, chown_in, set_times_in, flock, sync_filesystem, send_to_drive, set_attribute
  forward clone_file

  fn remove_in(self, folder: system.OpenFile, name: [u8]) -> FileControl.remove_in {
    Sim.delay(removal_time.ms())
    FileControl.remove_in(folder, name)
  }
}

// Runs a last pass whose first partitions have this many keys, and take about a second for each.
fn run_slow_pass(key_counts: [Size], take plan: Plan) {
  (plan.cubes, plan.table_slots) = (9, 2)
  folder = io.Folder.open_or_create("spill")
  with Store = Ledger.new(0), FileControl = SlowRemoval {} {
    for part, count in key_counts {
      to = Partition.whole(9).part(max_split_bits, part)
      tails = List.filled_by(count, i => u64((i << to.tail_bits()) / count))
      store.put(folder, to, plain_blocks.block_of(tails, to.tail_bits()))
    }

    expect run_pass(folder, plan, 9, ignore) == key_counts.sum()
  }
}

test "progress is only logged if the plan asks for it" with Log = FakeLog.new() {
  run_slow_pass([1, 1, 1, 4], roomy)
  expect Log.lines.is_empty()
  run_slow_pass([1, 1, 1, 4], Plan { ..roomy, progress_interval: 5s })
  expect Log.lines == ["9 cubes: 1% done, 3 shapes so far, 0 MiB spilled in all"]
}

test "progress is reported while one partition takes a long time" with Log = FakeLog.new() {
  run_slow_pass([16], Plan { ..roomy, progress_interval: 5s })
  expect Log.lines.size == 3
}

shared type TimedLog { times: List<MonotonicTime> = [] }

TimedLog is Log {
  forward record, is_enabled

  fn line(edit self, _text: LogLine) { @times.push(Clock.monotonic()) }
}

type FewKeys = Int where 1 <= it <= 30
type Seconds = Int where 1 <= it <= 10

// A report can only be late by the file operations that are under way when it's due.
test "progress reports are an interval apart, however long the partitions take" (
  key_counts: [FewKeys; 3],
  seconds: Seconds,
) with Log = TimedLog {} {
  (threads, interval, start) = (each(1, 3), 1s * seconds, Clock.monotonic())
  run_slow_pass(key_counts.map(count => Size(count)), Plan {
    ..roomy,
    workers: Workers(threads),
    progress_interval: interval,
  })

  times = [start] + Log.times + [Clock.monotonic()]
  for i in 1..times.size {
    silence = times[i] - times[i - 1]
    expect silence <= interval + removal_time * threads
    expect silence >= interval or i == times.size - 1
  }
}
