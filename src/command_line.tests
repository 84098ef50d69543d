// The counts can't show this, since they're the same for any plan.
test "the plan follows each option, or its default" {
  plain = Options {
    cubes: 9,
    mirror: false,
    box: none,
    list: none,
    threads: none,
    spill: none,
    no_spill: false,
    progress: false,
  }

  expect plan_for(plain) == Plan {
    cubes: 9,
    workers: Workers(cores.count()),
    budget_bytes: 1 << 30,
    table_slots: 1 << 17,
    progress_interval: forever,
  }

  expect plan_for(Options { ..plain, no_spill: true }) == plan_for(plain)

  chosen = Options { ..plain, threads: 77, memory: "1.5M", table: "4K", progress: true }
  expect plan_for(Options { ..chosen, no_spill: true }) == plan_for(chosen)
  expect plan_for(chosen) == Plan {
    cubes: 9,
    workers: Workers(77),
    budget_bytes: 1_572_864,
    table_slots: 512,
    progress_interval: 5s,
  }
}
