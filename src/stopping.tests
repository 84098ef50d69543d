import sim
import system { FakeLog }

with Log = FakeLog.new(), Signals = sockets.FakeSignals.new()

type Tenths = Int where 0 <= it <= 100

test "the notice is given once, exactly if stopping takes over a second" (
  before: Tenths,
  after: Tenths,
) {
  sim.set_max_delay(0ms)
  cleanup_time = 100ms * after + 50ms
  Signals.after(100ms * before, each(:int, :term, :hup))
  _ = with_signals(() => {
    watch(() => {
      interruptible(() => { _ = tasks.sleep(forever) })
      expect Log.lines.is_empty() and tasks.sleep(cleanup_time) is :woke
    })

    1
  })

  expect Log.lines.size == Int(cleanup_time > 1s)
}

test "a signal that comes before the interruptible work still stops it" {
  Signals.after(1ms, :term)
  _ = with_signals(() => {
    expect tasks.sleep(10ms) is :woke
    interruptible(() => { expect tasks.sleep(1h) is :canceled })
    1
  })

  expect Signals.exit_signal == :term
}

test "without a signal, a slow run says nothing" {
  expect with_signals(() => {
    watch(() => interruptible(() => { expect tasks.sleep(1h) is :woke }))
    7
  }) == 7

  expect Log.lines.is_empty() and Signals.exit_signal is none
}

test "a file call that was canceled, or that timed out after a signal, counts as a stop" {
  expect watch(() => fail io.error("keys", :canceled)) fails Stopped {}
  expect watch(() => fail io.error("keys", :busy)) fails io.Error { reason: :busy, .. }

  Stop.make()
  expect watch(() => fail io.error("keys", :busy)) fails Stopped {}
  expect watch(() => fail io.error("keys", :full)) fails io.Error { reason: :full, .. }
}
