test "a box is three sides from 1 to 18, joined by a lowercase x" {
  expect Sides.parse("18x1x07") == Sides { x: 18, y: 1, z: 7 }
  for wrong in [
    "", "3", "3x3", "3x3x3x3", "3x3x3x", "x3x3", "3xx3", "3X3X3", "3x0x3", "3x3x19", "-3x3x3",
    "+3x3x3", "3x 3x3", "3x3x3\n", "3x3x3.0", "1_0x3x3", "3x3x259", "3x3x18446744073709551619",
  ] {
    expect Sides.parse(wrong) is none
  }
}
