// These tests run the real main on a simulated machine.
import shlex
import sim
import unix
import server/scenarios {
  CommandResult, main_host, read_file, run_command, start_command, write_file,
}
import ./draft_damage { Damage }

// OEIS A000162 and A038119.
const published: List<Int> = [1, 1, 2, 8, 29, 166]
const mirrored: List<Int> = [1, 1, 2, 7, 23, 112]

// What a run that succeeds with these counts gives.
fn printed(counts: [Int]) -> CommandResult {
  CommandResult { stdout: List.filled_by(counts.size, i => "{i + 1} {counts[i]}\n").join("") }
}

fn with_tool(scene: fn()) {
  scenarios.run(main, autostart: false, files: [("big/notes", "mine")], scene)
}

fn is_tidy() -> Bool {
  main_host().run_function(() => io.list_names("big") == ["notes"])
}

// The command line

test "the help gives the usage, and the options that choose, list and keep shapes" with scenarios {
  with_tool(() => {
    help = run_command("--help").stdout
    for words in ["usage", "--mirror", "--box AxBxC", "--list FILE", "--no-spill"] {
      expect help.contains(words)
    }
  })
}

test "a wrong command line is refused" with scenarios {
  with_tool(() => {
    for arguments in [
      "", "0", "-1", "19", "six", "4 5", "4 -j 0", "4 -j 257", "4 -m lots", "4 -m -1",
      "4 -m 99999P", "4 --table 8", "4 --table 3K", "4 --table big",
    ] {
      refusal = run_command(arguments)
      expect refusal.exit_code == 2 and refusal.stdout == ""
    }
  })
}

test "a refused command line names the option or the limit that it broke" with scenarios {
  with_tool(() => {
    for (arguments, word) in [
      ("5 --box 3x0x3", "--box"),
      ("19", "18"),
      ("4 --table 3K", "--table"),
      ("4 -j 257", "threads"),
    ] {
      refusal = run_command(arguments)
      expect refusal.exit_code == 2 and refusal.stdout == "" and refusal.stderr.contains(word)
    }
  })
}

test "--spill needs a value, and without --no-spill one that can be a folder" with scenarios {
  with_tool(() => {
    for options in [
      "--spill ''",
      "--spill -",
      "--spill -3",
      "--spill",
      "--no-spill --spill",
      "--spill --no-spill",
      "--no-spill --spill --mirror",
    ] {
      refusal = run_command("5 {options}")
      expect refusal.exit_code == 2 and refusal.stdout == "" and refusal.stderr.contains("--spill")
    }
  })
}

// Counting

test "a run prints a count for each size" with scenarios {
  with_tool(() => {
    expect run_command("1") == printed(published[..1])
    expect run_command("6") == printed(published)
  })
}

test "no option changes the counts, and no spill file is left" with scenarios {
  options = each("-j 1", "-j 3 -m 0", "--threads 2 --memory 1K --table 16")
  with_tool(() => {
    expect run_command("6 --spill big {options}") == printed(published)
    expect is_tidy()
  })
}

test "with a box, a size that has no shapes still gets its line" with scenarios {
  with_tool(() => {
    expect run_command("10 --box 2x2x2") == printed([1, 1, 1, 4, 2, 3, 1, 1, 0, 0])
  })
}

test "mirror images count as one, alone or in a box" with scenarios {
  with_tool(() => {
    expect run_command("6 --mirror") == printed(mirrored)
    expect run_command("6 --mirror --box 3x2x3 -j 3 -m 0") == printed([1, 1, 2, 6, 19, 70])
  })
}

test "a reader that goes away ends the run quietly" with scenarios {
  with_tool(() => {
    run = start_command("6 -m 0 --spill big")
    run.close_output()
    expect run.wait_for_exit(1h) == 141 and run.stderr() == ""
    expect is_tidy()
  })
}

// Spilling

test "two runs can spill in one folder at the same time" with scenarios {
  with_tool(() => {
    runs = [start_command("6 -m 0 --spill big"), start_command("6 -m 0 --spill big")]
    for run in runs {
      expect run.wait_for_exit(1h) == 0 and run.stdout() == printed(published).stdout
    }

    expect is_tidy()
  })
}

test "a spill folder that's missing is reported before any counting" with scenarios {
  with_tool(() => {
    expect run_command("6 --spill nowhere")
      == CommandResult { exit_code: 1, stderr: "polycubes: nowhere: no such file or folder\n" }
  })
}

test "a disk that fills stops the run, after the counts that were complete" with scenarios {
  with_tool(() => {
    main_host().edit_disk(disk => { disk.free_bytes = 1500 })
    stopped = run_command("6 -m 0 --spill big")
    expect stopped.exit_code == 1 and stopped.stderr.contains("full")
    expect stopped.stdout == printed(published[..4]).stdout
    expect is_tidy()
  })
}

// Counting with --no-spill

test "--no-spill ignores a spill folder that would stop the run" with scenarios {
  with_tool(() => {
    expect run_command("5 --no-spill --spill missing") == printed(published[..5])
    expect run_command("5 --no-spill --spill big/notes") == printed(published[..5])
    expect run_command("5 --spill missing")
      == CommandResult { exit_code: 1, stderr: "polycubes: missing: no such file or folder\n" }
  })
}

test "--no-spill ignores an empty --spill, or a dash" with scenarios {
  with_tool(() => {
    expect run_command("5 --no-spill --spill ''") == printed(published[..5])
    expect run_command("6 --spill - --mirror --no-spill") == printed(mirrored)
    expect run_command("7 --box 04x1x2 --no-spill --spill=-x") == printed([1, 1, 2, 5, 5, 7, 2])

    write_file("shapes.txt", "an older list\n")
    expect run_command("3 --list shapes.txt -j 256 --spill '' --no-spill")
      == printed(published[..3])
    expect has_lines("shapes.txt", ["0,0,0 0,0,1 0,0,2", "0,0,0 0,0,1 0,1,0"])
  })
}

test "--no-spill ignores any value of --spill, in either order" (text: Text) with scenarios {
  if text.contains("\u{0}") { return }  // No command line can hold that.

  with_tool(() => {
    for value in [text, "-{text}", "", "-"] {
      // A separate word that looks like an option is one, and not a value.
      is_joined = value.starts_with("-") and value != "-"
      spill = shlex.join(if is_joined { ["--spill={value}"] } else { ["--spill", value] })
      expect run_command("1 -j 1 {spill} --no-spill") == printed(published[..1])
      expect run_command("1 -j 1 --no-spill {spill}") == printed(published[..1])
    }
  })
}

test "--no-spill works with the other options, even on a full disk" with scenarios {
  with_tool(() => {
    main_host().edit_disk(disk => { disk.free_bytes = 0 })
    expect run_command("--no-spill 6 --mirror -j 3") == printed(mirrored)
    expect run_command("13 --box 2x3x2 --table 16 -j 2 --no-spill")
      == printed([1, 1, 2, 7, 19, 45, 62, 59, 29, 12, 2, 1, 0])
  })
}

test "with --no-spill, keys that outgrow the budget stop the run, and leave an older list"
    with scenarios {
  list = each("", " --list big/notes")
  with_tool(() => {
    expect run_command("6 --no-spill -j 1 -m 1K --spill big{list}") == CommandResult {
      exit_code: 1,
      stdout: printed(published[..4]).stdout,
      stderr: "polycubes: the waiting keys don't fit in --memory: raise it, or leave out --no-spill\n",
    }

    expect is_tidy() and read_file("big/notes") == "mine"
  })
}

// Lists

const in_small_box: List<Text> = [
  "0,0,0 0,0,1 0,1,0 0,1,1",
  "0,0,0 0,0,1 0,1,0 1,0,0",
  "0,0,0 0,0,1 0,1,0 1,0,1",
  "0,0,0 0,0,1 0,1,0 1,1,0",
]

fn has_lines(path: Str, lines: [Text]) -> Bool {
  text = read_file(path) else return false
  text.ends_with("\n") and text.lines().sorted().join("\n") == lines.join("\n")
}

test "the last size's shapes are listed, and every count is printed" with scenarios {
  with_tool(() => {
    expect run_command("4 --box 2x2x2 --list shapes.txt") == printed([1, 1, 1, 4])
    expect has_lines("shapes.txt", in_small_box)
    expect run_command("1 --list one.txt") == printed(published[..1])
    expect read_file("one.txt") == "0,0,0\n"
  })
}

test "a list replaces an older one, even if it's empty" with scenarios {
  with_tool(() => {
    write_file("shapes.txt", "an older list\n")
    expect run_command("4 --box 2x2x2 --mirror --list shapes.txt") == printed([1, 1, 1, 3])
    expect has_lines("shapes.txt", in_small_box[..3])
    expect run_command("3 --box 1x2x1 --list shapes.txt") == printed([1, 1, 0])
    expect read_file("shapes.txt") == ""

    write_file("shapes.txt", "an older list\n")
    expect run_command("9 --box 2x2x2 --list shapes.txt") == printed([1, 1, 1, 4, 2, 3, 1, 1, 0])
    expect read_file("shapes.txt") == ""
  })
}

test "a list that can't be saved is reported before any counting" with scenarios {
  with_tool(() => {
    for name in ["missing/shapes.txt", "big", "/dev/null"] {
      refusal = run_command("5 --list {name}")
      expect refusal.exit_code == 1 and refusal.stdout == ""
      expect refusal.stderr.starts_with("polycubes: {name}: ")
    }
  })
}

test "a folder that's named as the list is refused, and left as it was" with scenarios {
  with_tool(() => {
    refusal = run_command("5 --list big")
    expect refusal.exit_code == 1 and refusal.stdout == "" and refusal.stderr.contains("folder")
    expect is_tidy() and read_file("big/notes") == "mine"
  })
}

test "with --no-spill, a list is saved or refused as it is without" with scenarios {
  with_tool(() => {
    write_file("shapes.txt", "an older list\n")
    expect run_command("4 --box 2x2x2 --mirror --no-spill --spill missing --list shapes.txt")
      == printed([1, 1, 1, 3])
    expect has_lines("shapes.txt", in_small_box[..3])

    for name in ["missing/shapes.txt", "big", "/dev/null"] {
      refusal = run_command("5 --no-spill --list {name}")
      expect refusal.exit_code == 1 and refusal == run_command("5 --list {name}")
    }
  })
}

test "a list that fills the disk leaves the older file, and the last count isn't printed"
    with scenarios {
  with_tool(() => {
    main_host().edit_disk(disk => { disk.free_bytes = 500 })
    stopped = run_command("5 --list big/notes")
    expect stopped.exit_code == 1 and stopped.stderr.contains("polycubes: big/notes: ")
    expect stopped.stdout == printed(published[..4]).stdout
    expect is_tidy() and read_file("big/notes") == "mine"
  })
}

test "a reader that goes away early leaves the older list" with scenarios {
  with_tool(() => {
    run = start_command("5 --list big/notes")
    run.close_output()
    expect run.wait_for_exit(1h) == 141 and is_tidy() and read_file("big/notes") == "mine"
  })
}

test "no kill, power loss or failing disk leaves part of a list in the file" with scenarios {
  set_time_limit(120s)

  // The check compares bytes, and two threads may write two lines in either order.
  run = each("3 -j 1", "2 -j 2")
  with_tool(() => scenarios.check_all_or_nothing("{run} --list big/notes", ignored_files: [
    "big/*.partial",
  ]))
}

type ListingOperation = Int where 1 <= it <= 100

fn has_begun_draft(disk: system.FakeDisk) -> Bool {
  disk.files.any((name, bytes) => name.ends_with(".partial") and not bytes.is_empty())
}

// The run can only be paused outside a lock, so it's paused as it reads its spill files.
test "whatever damages a draft, and whenever, the run fails and the older file stays" (
  damage: Damage,
  operation: ListingOperation,
) with scenarios {
  with_tool(() => {
    run = start_command("5 -j 2 -m 0 --spill big --list big/notes")
    while not main_host().edit_disk(disk => has_begun_draft(disk)) { scenarios.wait(1ms) }
    (exit_code, damaged) = sim.pause_at_file_operation(
      operation,
      1m,
      () => run.wait_for_exit(1h),
      _ => main_host().run_function(() => damage.apply("big")),
    )

    expect damaged is not none and exit_code == 1 and run.stdout() == printed(published[..4]).stdout
    expect run.stderr()
      == "polycubes: big/notes: the list wasn't saved, because its draft was damaged\n"
    expect is_tidy() and read_file("big/notes") == "mine"
  })
}

// Signals

const interrupted = "polycubes: interrupted\n"
const notice = "polycubes: stopping, and removing its files: a second Ctrl-C would leave them\n"

type Operation = Int where 1 <= it <= 40
type Milliseconds = Int where 1 <= it <= 150

// Sends the signal that long after the spill folder is made, and holds up a later file operation.
fn check_one_signal(kind: unix.SignalKind, time: Duration, operation: Int, delay: Duration) {
  with_tool(() => {
    run = start_command("6 -j 2 -m 0 --spill big --list big/notes")
    while is_tidy() { scenarios.wait(1ms) }
    scenarios.wait(time)
    run.signal(kind)
    (exit_code, _) = sim.pause_at_file_operation(
      operation,
      delay,
      () => run.wait_for_exit(48h),
      _ => scenarios.wait(delay),
    )

    expect is_tidy() and read_file("big/notes") == "mine"
    expect exit_code == kind.exit_code() and run.stderr().trim_prefix(notice) == interrupted
  })
}

test "one signal leaves nothing, whenever it comes and however long a later step takes" (
  time: Milliseconds,
  operation: Operation,
) with scenarios {
  set_time_limit(120s)
  kind: unix.SignalKind = sim.one_of([:int, :term, :hup])
  check_one_signal(kind, 1ms * (time - 1), operation, sim.one_of([6s, 24h]))
}

// Drawn cases seldom hit one step, such as the removal of the emptied folder.
test "no step of stopping has a time limit" with scenarios {
  set_time_limit(120s)
  check_one_signal(:term, each(0ms, 10ms), each(1..=40), 24h)
}

// The disk hangs at some point before the last pass. A simulation can't hang a write to the list,
// because that's made under a lock, and its clock moves by whole seconds while a disk hangs.
test "a run that's slow to stop says so once, while it's still waiting for the disk" (
  time: Milliseconds,
) with scenarios {
  set_time_limit(120s)
  options = sim.one_of(["-j 1", "-j 3 --progress", "-j 2 --list big/notes"])
  with_tool(() => {
    run = start_command("8 -m 0 --spill big {options}")
    while run.stdout() == "" { scenarios.wait(1ms) }
    scenarios.wait(1ms * time)
    scenarios.set_disk_fault(:stalled("big"))
    scenarios.wait(10ms)
    run.signal(:int)

    scenarios.wait(10s)
    expect run.stderr() == notice
    scenarios.set_disk_fault(:ok)
    expect run.wait_for_exit(1m) == 130 and run.stderr() == notice + interrupted and is_tidy()
  })
}
