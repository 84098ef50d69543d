// Stops a run at SIGINT, SIGTERM or SIGHUP, and gives it as long as it takes to remove its files.
//
// A cancel leaves std's cleanups only five seconds, and removing a large run's files can take
// minutes. So the run as a whole is never canceled, but only what it marks as `interruptible`.
import cores
import io
import sockets
import tasks
import ./messages

shared port Stop = Request { make, is_made }

default Stop = Request {}

type Request { made: Bool = false }

// The work was canceled, because a signal came or another thread failed.
pub data Stopped {}

// A run that takes longer than this to stop says so.
const patience = 1s

const requested = tasks.Notify.new()

fn Request.make(edit self) {
  @made = true
  requested.wake_all()
}

fn Request.is_made(self) -> Bool { @made }

// Returns the work's exit code. If a signal came, the program goes on to end by that instead.
pub fn with_signals(work: fn() -> u8) -> u8 {
  (exit_code, received) = sockets.until_signal([:int, :term, :hup], forever, () => {
    tasks.cancel_when(() => tasks.uncanceled(forever, work), request_stop_when_canceled)
  })

  if received is some(signal) { Signals.exit_with_signal(signal) }
  exit_code
}

fn request_stop_when_canceled() {
  _ = tasks.sleep(forever)
  Stop.make()
}

// Says that the run is stopping, if the work is still going a second after a signal. Work that the
// signal cut short fails with `Stopped`, even if it was in a file call.
pub fn watch<E>(work: fn() fails E | io.Error | Stopped) {
  tasks.cancel_when(work, announce_slow_stop) catch io.Error(error) {
    if is_from_stop(error) { fail Stopped {} }
    fail error
  }
}

// A read that hung may have timed out before the signal reached its thread.
fn is_from_stop(error: io.Error) -> Bool {
  error.reason is :canceled or (error.reason is :busy and Stop.is_made())
}

// Runs beside the work until it's canceled.
fn announce_slow_stop() {
  if wait_for_request() and tasks.sleep(patience) is :woke {
    messages.say("stopping, and removing its files: a second Ctrl-C would leave them")
  }

  _ = tasks.sleep(forever)
}

fn wait_for_request() -> Bool { requested.wait_until(() => Stop.is_made()) }

// Cancels the work at a signal, or at once if one has already come.
pub fn interruptible<E>(work: fn() fails E) {
  tasks.cancel_when(work, () => { _ = wait_for_request() })
}

// Long work calls this every few milliseconds, mostly by putting or draining a block.
pub fn stop_if_canceled() {
  if not tasks.yield_now() { fail Stopped {} }
}

// Makes a change that may take seconds to free a large file. No cancel stops it, and another thread
// makes its calls, so that this one can still say that the run is stopping.
pub fn finish_aside(change: concurrent fn() fails io.Error) {
  tasks.uncanceled(forever, () => cores.without_blocking(change)) catch cores.Interrupted(_) {
    panic("uncanceled work is never interrupted")
  }
}
