expect compare(1, 2) == :newer
expect compare(2, 1) == :older
expect compare(7, 7) == :same

// Across the wrap.
expect compare(4_294_967_295, 0) == :newer
expect compare(0, 4_294_967_295) == :older
expect distance(4_294_967_290, 5) == 11

test "the order turns at exactly half the space" (current: u32) {
  expect compare(current, current +% 2_147_483_647) == :newer
  expect compare(current, current +% 2_147_483_648) == :undecidable
  expect compare(current, current +% 2_147_483_649) == :older
}

// So a history can't be sorted by version. Its entries have numbers of their own.
test "the order isn't transitive" {
  expect compare(0, 1_500_000_000) == :newer and compare(1_500_000_000, 3_000_000_000) == :newer
  expect compare(0, 3_000_000_000) == :older
}
