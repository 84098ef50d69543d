// Reads the command line, and works out the plan that it asks for.
import cli
import cores
import settings
import ./census { Plan }
import ./fitting { Sides }
import ./key_table { slot_bytes }
import ./messages { program }
import ./shape
import ./workers { Workers, max_threads }

type Cubes = Int where 1 <= it <= shape.max_cubes, "has to be from 1 to 18"
type Threads = Int where 1 <= it <= max_threads, "has to be from 1 to 256"

// Counts the shapes that can be made by gluing cubes face to face, for each size up to CUBES.
pub data Arguments<Folder> {
  cubes: Cubes,
  mirror: Bool,  // count a shape and its mirror image as one
  box: Text?,  // count only shapes that can be turned to fit this box (sides 1 to 18)
  list: cli.File?,  // also write the last size's shapes to FILE, one to a line, as x,y,z x,y,z ...
  threads: Threads?,  // how many threads to use (default: one for each core)
  memory: Text = "1G",  // how much of the partitions to keep in memory before spilling to disk
  table: Text = "1M",  // the size of each thread's hash table, which should fit its cache
  spill: Folder?,  // the folder to spill in (default: the temporary folder)
  no_spill: Bool,  // never spill, ignore --spill, and stop if the waiting keys outgrow --memory
  progress: Bool,  // report progress on standard error every few seconds
}

Arguments<Folder: cli.Cli> is cli.Cli {
  cubes as "CUBES",
  box as "--box AxBxC",
  list as "--list FILE",
  threads as "-j --threads",
  memory as "-m --memory SIZE",
  table as "--table SIZE",
  spill as "--spill FOLDER",
  progress as "-p --progress"
}

// The value of --spill may be any text here, since --no-spill ignores it.
pub type Options = Arguments<cli.Setting>

// If --spill will be used, its value has to pass for a path, so the line is read again with that as
// a `cli.File`. One reading won't do: std has to be given the type before --no-spill is known, and
// the value can't be tested afterward, since `--spill -3` is refused and `--spill=-3` isn't.
pub fn read_options() -> Options {
  options = cli.read<Options>(program)
  if not options.no_spill { _ = cli.read<Arguments<cli.File>>(program) }
  options
}

fn parse_size(text: Str) -> Size? { Size.of(try settings.SizeBase.binary.parse_size(text)) }

fn parse_box(text: Str) -> Sides {
  Sides.parse(text)
    else fail cli.invalid(program, "--box has to be three sides from 1 to 18, such as 3x2x3")
}

pub fn plan_for(options: Options) -> Plan {
  budget_bytes = parse_size(options.memory)
    else fail cli.invalid(program, "--memory has to be a size, such as 0, 512M or 8G")
  table_bytes = parse_size(options.table) else 0
  if not (table_bytes.is_power_of_two() and table_bytes >= 2 * slot_bytes) {
    fail cli.invalid(program, "--table has to be a power of two from 16 up, such as 256K or 1M")
  }

  Plan {
    cubes: options.cubes,
    workers: Workers(options.threads else cores.count()),
    budget_bytes,
    table_slots: table_bytes / slot_bytes,
    progress_interval: if options.progress { 5s } else { forever },
    box: if options.box is some(text) { parse_box(text) } else { none },
    mirror: options.mirror,
  }
}
