const spilling = Needs { spills: true, lists: false }
const in_memory = Needs { spills: false, lists: false }

// Eight files are open when a run starts.
expect fit(256, spilling, 256 - 8) == 49
expect fit(256, spilling, 1024 - 8) == 202
expect fit(256, in_memory, 1024 - 8) == 256
expect fit(4, spilling, 32 - 8) == 4

expect fit(256, in_memory, 0) == 1
expect fit(256, spilling, 2) == 1
expect fit(1, spilling, 1) fails TooFew {}

// The README gives this limit.
expect 8 + Needs { spills: true, lists: true }.at_most(256) <= 1300
