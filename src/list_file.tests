import crc
import system { FakeDisk }
import ./fitting { Sides }
import ./plain
import ./workers { Workers }

with Fs, Disk, FileInfo, FileControl = FakeDisk.new()

fn list_of(plan: Plan) -> List<Text> {
  file = io.create_new("list", none)
  var last_count: Size = 0
  written = count_into(file, io.Folder.open_or_create("spill"), plan, (_, shapes) => {
    last_count = shapes
  })

  text = io.read_text("list")
  expect written == draft.Summary { size: text.size, checksum: crc.crc64(0, text) }
  lines = text.lines().map(line => Text(line))
  expect lines.size == last_count
  lines.sorted()
}

fn plain_list(plan: Plan) -> List<Text> {
  var lines = Set<Text>()
  for points in plain.enumerate(plan.cubes)[plan.cubes - 1] {
    if plan.box is some(box) and not plain.fits(points, (box.x, box.y, box.z)) { continue }
    lines.add(plain.line(points, plan.mirror))
  }

  lines.keys().sorted()
}

test "the list is the plain enumeration's, whatever the threads, the budget and the table" {
  roomy = Plan { cubes: 6, workers: Workers(1), budget_bytes: 1 << 30, table_slots: 1 << 17 }
  cramped = Plan { cubes: 6, workers: Workers(3), budget_bytes: 0, table_slots: 2 }
  box: Sides? = each(none, Sides { x: 3, y: 2, z: 2 })
  plan = Plan { ..each(roomy, cramped), box, mirror: each(false, true) }
  expect list_of(plan) == plain_list(plan)
}

test "threads that write the list at the same time lose none of it" {
  plan = Plan { cubes: 4, workers: Workers(3), budget_bytes: 40, table_slots: 2 }
  expect simulate(only: [], () => list_of(plan)) == plain_list(plan)
}
