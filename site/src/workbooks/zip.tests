const sample: [u8] = embed "sample.xlsx"

test "a damaged archive is refused, and never panics" (at: u16, byte: u8, keep: u16) {
  expect find(sample, "xl/styles.xml") is not none and find(sample, "xl/nothing.xml") is none
  var damaged = sample.list()
  damaged[sample.size - 1 - at % 600] = byte
  _ = find(damaged, "xl/styles.xml")
  expect find(sample[..keep % (sample.size - end_size)], "xl/styles.xml") is none
}
