// Fits a run's threads to the limit on open files.
//
// A thread that can't get the runtime's descriptors ends the program with no cleanup, so the room
// is measured before any thread starts to count.
//
// The counts below were found by tracing the built program's system calls. To see them again, run
//
//     strace -f -e trace=%desc tmp/main 6 -j 2 -m 0 --table 16 --list shapes.txt
//
// An event loop is an epoll_create1 and an eventfd2 there. Neither the runtime nor std promises
// these counts, so a new toolchain could change them. So could code of ours that keeps one more
// file open or starts one more thread. test/open_files.py tries every low limit, to notice a count
// that has become too small.
import io
import tasks
import unix { Process }
import ./workers { Threads }

// The runtime's own descriptors: for each thread's event loop, for any thread to look up the memory
// in use, and to reopen standard output and error.
const for_event_loop = 2
const for_memory_check = 1
const for_streams = 2

// A program starts with the standard streams, one for signals, and the event loops of main and of
// the thread that waits for signals. That thread opens its own while main is already running.
const usually_open = 3 + 1 + 2 * for_event_loop
const time_to_start = 20ms

// std holds the spill folder open twice, and opens two folders to make or rename the draft.
const for_folder = 2
const for_draft = 3

// A thread that splits a partition reads one spill file while it writes another.
const for_spill_files = 2

// There isn't room for the run to make its files and be sure of removing them.
pub data TooFew {}

pub data Needs { spills: Bool, lists: Bool }

fn Needs.for_files(self) -> Size { for_folder * Int(@spills) + for_draft * Int(@lists) }

// The most that a run on this many threads, counting main's, opens beyond what it starts with.
fn Needs.at_most(self, threads: Threads) -> Size {
  for_thread = for_memory_check + for_spill_files * Int(@spills)
  for_streams + @for_files() + for_thread * threads + for_event_loop * (threads - 1)
}

// Returns how many threads the run can have, up to `wanted`. Call it before any of them starts.
pub fn threads_that_fit(wanted: Threads, needs: Needs) -> Threads {
  var free = count_free()

  // If the runtime's late event loop could change the answer, it's given time to open.
  if for_event_loop <= free < needs.at_most(wanted) + for_event_loop {
    _ = tasks.sleep(time_to_start)
    free = count_free()
  }

  fit(wanted, needs, free)
}

// One thread may need less than `at_most`, and fails tidily if it runs out. So it's given its try.
fn fit(wanted: Threads, needs: Needs, free: Int) -> Threads fails TooFew {
  claim fails == ((needs.spills or needs.lists) and free < needs.for_files())
  claim if succeeds {
    result <= wanted and (result == 1 or needs.at_most(result) <= free)
  }

  claim if succeeds { result == wanted or needs.at_most(result + 1) > free }

  if needs.for_files() > 0 and free < needs.for_files() { fail TooFew {} }

  var threads = wanted
  while threads > 1 and needs.at_most(threads) > free { threads -= 1 }
  threads
}

// A program may inherit any number of open files. Only those numbered below the limit take room.
fn count_free() -> Int {
  :ok(limit, _) = Process.resource_limit(:files) else return Int.max_value()
  names = io.list_names("/dev/fd") catch e {
    return if e.reason is :too_many { 0 } else { limit - usually_open }
  }

  // The listing had one of them open itself.
  open = names.count(name => name.to_int() is some(number) and number < limit) - 1
  limit - max(open, usually_open)
}
