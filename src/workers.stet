// The threads that share a pass.
//
// Only main's thread hears of a signal, and it hears late if it's busy counting. So it's spared the
// work whenever there's room for one more thread.
import cores
import ./partition { max_parts }

pub const max_threads = max_parts

pub type Threads = Int where 1 <= it <= max_threads

// `cores.each` makes its first call on main's thread.
const main_core = 0

pub data Workers { count: Threads, spares_main: Bool = false }
  where count < max_threads or not spares_main

pub fn Workers.new(count: Threads) -> Workers { Workers { count } }

// How many threads to ask for, counting main's.
pub fn Workers.threads_wanted(self) -> Threads { min(@count + 1, max_threads) }

// Makes do with this many threads, counting main's.
pub fn Workers.within(self, room: Threads) -> Workers {
  Workers { count: min(@count, room), spares_main: room > @count }
}

// Has each worker call the function once, all at the same time.
pub fn Workers.run<E: Copy>(self, work: concurrent fn() fails E) {
  threads = if @spares_main { @count + 1 } else { @count }
  cores.each(threads, core => {
    is_spared = @spares_main and core == main_core
    if not is_spared { work() }
  })
}
