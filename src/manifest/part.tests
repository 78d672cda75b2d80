test "there can be more bins than 16 bits can number" {
  var part = Part { position: 0, ids: PackedIds { bytes: [] }, low: [0, 0, 0] }
  for index, number in [7, 70_000, 65_535] { part.set_bin(index, number) }
  expect [part.bin(0), part.bin(1), part.bin(2)] == [7, 70_000, 65_535]
}
