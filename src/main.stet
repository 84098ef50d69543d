// polycubes CUBES
//
// Prints how many shapes can be made of 1, 2 and so on up to CUBES cubes, and can list the largest.
import cli
import cores
import file_changes
import io
import settings
import system
import ./census { Plan }
import ./draft
import ./fitting { Sides }
import ./key_table { slot_bytes }
import ./messages { program }
import ./open_files
import ./shape
import ./spill { Damaged }
import ./stopping { Stopped }
import ./store { OverBudget }

type Cubes = Int where 1 <= it <= shape.max_cubes, "has to be from 1 to 18"
type Threads = Int where 1 <= it <= census.max_threads, "has to be from 1 to 256"

// Counts the shapes that can be made by gluing cubes face to face, for each size up to CUBES.
data Options<Folder> {
  cubes: Cubes,
  mirror: Bool,  // count a shape and its mirror image as one
  box: Text?,  // count only shapes that can be turned to fit this box (sides 1 to 18)
  list: cli.File?,  // also write the last size's shapes to FILE, one to a line, as x,y,z x,y,z ...
  threads: Threads?,  // how many threads to use (default: one for each core)
  memory: Text = "1G",  // how much of the partitions to keep in memory before spilling to disk
  table: Text = "1M",  // the size of each thread's hash table, which should fit its cache
  spill: Folder?,  // the folder to spill in (default: the temporary folder)
  no_spill: Bool,  // never spill, ignore --spill, and stop if the waiting keys outgrow --memory
  progress: Bool,  // report progress on standard error every few seconds
}

Options<Folder: cli.Cli> is cli.Cli {
  cubes as "CUBES",
  box as "--box AxBxC",
  list as "--list FILE",
  threads as "-j --threads",
  memory as "-m --memory SIZE",
  table as "--table SIZE",
  spill as "--spill FOLDER",
  progress as "-p --progress"
}

// What a shell reports for a program whose reader has gone, as after `| head`.
const closed_pipe_code = 141

// The value of --spill is read as any text, and only has to pass for a path if it will be used.
fn read_options() -> Options<cli.Setting> {
  options = cli.read<Options<cli.Setting>>(program)
  if not options.no_spill { _ = cli.read<Options<cli.File>>(program) }
  options
}

fn parse_size(text: Str) -> Size? { Size.of(try settings.SizeBase.binary.parse_size(text)) }

fn parse_box(text: Str) -> Sides {
  Sides.parse(text)
    else fail cli.invalid(program, "--box has to be three sides from 1 to 18, such as 3x2x3")
}

fn plan_for(options: Options<cli.Setting>) -> Plan {
  budget_bytes = parse_size(options.memory)
    else fail cli.invalid(program, "--memory has to be a size, such as 0, 512M or 8G")
  table_bytes = parse_size(options.table) else 0
  if not (table_bytes.is_power_of_two() and table_bytes >= 2 * slot_bytes) {
    fail cli.invalid(program, "--table has to be a power of two from 16 up, such as 256K or 1M")
  }

  Plan {
    cubes: options.cubes,
    threads: options.threads else cores.count(),
    budget_bytes,
    table_slots: table_bytes / slot_bytes,
    progress_interval: if options.progress { 5s } else { forever },
    box: if options.box is some(text) { parse_box(text) } else { none },
    mirror: options.mirror,
  }
}

// Only main's thread hears of a signal, so it's spared the work if there's room for one more.
fn fit_to_open_files(plan: Plan, needs: open_files.Needs) -> Plan {
  room = open_files.threads_that_fit(min(plan.threads + 1, census.max_threads), needs)
  Plan { ..plan, threads: min(plan.threads, room), spares_main: room > plan.threads }
}

fn print_count(cubes: Int, shapes: Size) { io.write_stdout("{cubes} {shapes}\n") }

// The last count is held back until the list has been saved.
fn count_and_list(folder: read io.Folder?, plan: Plan, list: cli.File) {
  claim before io.rename(_) { census.run returned _ }
  claim before print_count(cubes, _) { cubes < plan.cubes or io.rename returned _ }

  var listed: Size = 0
  draft.save(list.setting(), file => {
    census.run(folder, plan, file, (cubes, shapes) => {
      if cubes < plan.cubes { print_count(cubes, shapes) } else { listed = shapes }
    })
  })

  print_count(plan.cubes, listed)
}

fn count_in(folder: read io.Folder?, plan: Plan, list: cli.File?) {
  stopping.interruptible(() => match list {
    some(file) => count_and_list(folder, plan, file)
    none => {
      _ = census.run(folder, plan, (cubes, shapes) => print_count(cubes, shapes))
    }
  })
}

// std would remove the folder, but it blocks the thread meanwhile, and may give its last step only
// 30 s. It still tries again if this fails, and reports what's left.
fn remove_spilled(folder: io.Folder, path: Path) {
  stopping.finish_aside(() => {
    for name in folder.list_names() { folder.remove_tree(name, durable: false) }
    _ = io.remove_folder_if_empty(path, durable: false)
  }) catch _ {}
}

// A run that may spill has a folder of its own, which is removed however the count ends.
fn count(plan: Plan, options: Options<cli.Setting>) -> u8 {
  claim if options.no_spill {
    file_changes.with_temp_folder_in never called and io.temp_folder never called
  }

  // A spill file is written in an open folder, and there's no other way to get one.
  claim never uses files except [
    file_changes.with_temp_folder_in,
    spill.write_block,
    spill.consume,
    remove_spilled,
    draft.save,
    census.add_to_list,
  ]

  stopping.watch(() => {
    if options.no_spill {
      count_in(none, plan, options.list)
    } else {
      spill_in: Path = if options.spill is some(given) {
        "{given.setting()}"
      } else {
        io.temp_folder()
      }

      file_changes.with_temp_folder_in(
        spill_in,
        (name, folder) => count_in(folder, plan, options.list) catch failure {
          remove_spilled(folder, "{spill_in}/{name}")
          fail failure
        },
      )
    }
  }) catch failure {
    return match failure {
      Damaged(found) => report_error("spill file {found.file} {found.damage.message}")
      draft.Damaged(found) =>
        report_error("{found.file}: the list wasn't saved, because its draft was damaged")
      OverBudget(_) =>
        report_error("the waiting keys don't fit in --memory: raise it, or leave out --no-spill")
      Stopped(_) => report_error("interrupted")
      io.Error(io.Error { reason: :closed, .. }) => closed_pipe_code
      io.Error(error) => report_error(error.unquoted())
    }
  }

  0
}

fn report_error(message: Str) -> u8 {
  messages.say(system.unquoted_line(message))
  1
}

fn main() -> u8 {
  cores.use_huge_pages()
  options = read_options() catch e { return cli.report(e) }
  asked = plan_for(options) catch e { return cli.report(e) }
  needs = open_files.Needs { spills: not options.no_spill, lists: options.list is not none }
  plan = fit_to_open_files(asked, needs) catch _ {
    return report_error("too many files are open, even for one thread: raise ulimit -n")
  }

  stopping.with_signals(() => count(plan, options))
}
