import system { FakeDisk, FakeLog }
import ./plain
import ./spill

with Fs, Disk, FileInfo, FileControl = FakeDisk.new()

// OEIS A000162.
const published: List<Size> = [1, 1, 2, 8, 29, 166, 1023, 6922]

const roomy = Plan { cubes: 6, threads: 1, budget_bytes: 1 << 30, table_slots: 1 << 17 }

fn count_into(edit counts: List<Size>, plan: Plan) {
  run(io.Folder.open_or_create("spill"), plan, (cubes, shapes) => {
    expect cubes == counts.size + 1
    counts.push(shapes)
  })
}

fn counts_of(plan: Plan) -> List<Size> {
  var counts = List<Size>()
  count_into(edit counts, plan)
  expect io.list_names("spill").is_empty()
  counts
}

test "the counts are those of the plain enumeration" {
  expect counts_of(Plan { ..roomy, cubes: 8 }) == plain.enumerate(8).map(shapes => shapes.size)
}

test "the counts are the published ones" {
  expect counts_of(Plan { ..roomy, cubes: 8 }) == published
}

test "the counts don't depend on the threads, the budget or the table" {
  plan = Plan {
    cubes: 6,
    threads: each(1, 3),
    budget_bytes: each(0, 400, 1 << 30),
    table_slots: each(2, 1024),
  }

  expect counts_of(plan) == published[..6]
}

test "the counts don't depend on the order in which threads run" {
  plan = Plan { cubes: 4, threads: 3, budget_bytes: 40, table_slots: 2 }
  expect simulate(only: [], () => counts_of(plan)) == published[..4]
}

test "a damaged spill file stops the run before that size's count" {
  var counts = List<Size>()
  is_cut = each(true, false)
  plan = Plan { ..roomy, threads: each(1, 3), budget_bytes: 0 }
  expect run(io.Folder.open_or_create("spill"), plan, (cubes, shapes) => {
    counts.push(shapes)
    if cubes == 4 {
      path: Path = "spill/{io.list_names("spill")[7]}"
      var bytes = io.read(path)
      if is_cut { bytes.truncate(bytes.size - 8) } else { bytes[9] ^= 1 }
      io.save(path, bytes)
    }
  }) fails spill.Damaged { .. }

  expect counts == published[..4]
}

test "whatever the disk does, a count that's reported is right" {
  var counts = List<Size>()
  plan = Plan { cubes: 4, threads: 2, budget_bytes: 16, table_slots: 2 }
  simulate(() => {
    count_into(edit counts, plan) catch _ { return }
    expect counts.size == plan.cubes
  })

  expect counts == published[..counts.size]
}

test "progress is due once in each interval" {
  start = Clock.monotonic()
  var tally = Tally { last_report: start }
  tally.add(40)
  expect tally.progress_if_due(start + 4s, 5s) is none
  expect tally.progress_if_due(start + 5s, 5s) == Progress { finished: 1, shapes: 40 }
  expect tally.progress_if_due(start + 9s, 5s) is none
}

test "progress is only logged if the plan asks for it" with Log = FakeLog.new() {
  expect counts_of(Plan { ..roomy, cubes: 4 }) == published[..4] and Log.lines.is_empty()
  expect counts_of(Plan { ..roomy, cubes: 4, progress_interval: 0s }) == published[..4]
  expect Log.lines.last() == "4 cubes: 100% done, 8 shapes so far, 0 MiB spilled in all"
}
