fn with_room(count: Threads, room: Threads) -> Workers {
  asked = Workers(count)
  asked.within(min(asked.threads_wanted(), room))
}

test "main's thread is spared only if that costs no worker" {
  expect with_room(4, 256) == Workers { count: 4, spares_main: true }
  expect with_room(4, 5) == Workers { count: 4, spares_main: true }
  expect with_room(4, 4) == Workers { count: 4, spares_main: false }
  expect with_room(4, 1) == Workers { count: 1, spares_main: false }
  expect with_room(256, 256) == Workers { count: 256, spares_main: false }
}
