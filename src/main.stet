// polycubes CUBES
//
// Prints how many shapes can be made of 1, 2 and so on up to CUBES cubes, and can list the largest.
import cli
import cores
import file_changes
import io
import system
import ./census { Plan }
import ./command_line { Options }
import ./draft
import ./list_file
import ./messages
import ./open_files
import ./spill
import ./spill_folder
import ./stopping { Stopped }
import ./store { OverBudget }

// What a shell reports for a program whose reader has gone, as after `| head`.
const closed_pipe_code = 141

fn fit_to_open_files(plan: Plan, options: Options) -> Plan {
  needs = open_files.Needs { spills: not options.no_spill, lists: options.list is not none }
  room = open_files.threads_that_fit(plan.workers.threads_wanted(), needs)
  Plan { ..plan, workers: plan.workers.within(room) }
}

fn print_count(cubes: Int, shapes: Size) { io.write_stdout("{cubes} {shapes}\n") }

// The last count is held back until any list has been saved.
fn count(plan: Plan, options: Options) {
  claim before io.rename(_) { census.run returned _ }
  claim before print_count(cubes, _) {
    cubes < plan.cubes or options.list is none or io.rename returned _
  }

  spill_folder.lend(options, folder => stopping.interruptible(() => {
    var last_count: Size = 0
    list_file.count_and_save(folder, plan, options.list, (cubes, shapes) => {
      if cubes < plan.cubes { print_count(cubes, shapes) } else { last_count = shapes }
    })

    print_count(plan.cubes, last_count)
  }))
}

// Counts, and says why if that fails. Returns the exit code.
fn run(plan: Plan, options: Options) -> u8 {
  claim if options.no_spill {
    file_changes.with_temp_folder_in never called and io.temp_folder never called
  }

  // A spill file is written in an open folder, and there's no other way to get one.
  claim never uses files except [
    file_changes.with_temp_folder_in,
    spill.write_block,
    spill.consume,
    spill_folder.remove,
    draft.save,
    list_file.add_lines,
  ]

  stopping.watch(() => count(plan, options)) catch failure {
    return match failure {
      spill.Damaged(found) => report_error("spill file {found.file} {found.damage.message}")
      draft.Damaged(found) =>
        report_error("{found.file}: the list wasn't saved, because its draft was damaged")
      OverBudget(_) =>
        report_error("the waiting keys don't fit in --memory: raise it, or leave out --no-spill")
      Stopped(_) => report_error("interrupted")
      io.Error(io.Error { reason: :closed, .. }) => closed_pipe_code
      io.Error(error) => report_error(error.unquoted())
    }
  }

  0
}

fn report_error(message: Str) -> u8 {
  messages.say(system.unquoted_line(message))
  1
}

fn main() -> u8 {
  cores.use_huge_pages()
  options = command_line.read_options() catch e { return cli.report(e) }
  asked = command_line.plan_for(options) catch e { return cli.report(e) }
  plan = fit_to_open_files(asked, options) catch _ {
    return report_error("too many files are open, even for one thread: raise ulimit -n")
  }

  stopping.with_signals(() => run(plan, options))
}
