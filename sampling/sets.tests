test "a refusal says which answers disagreed" {
  expect "{BadSet.drew_outsider}".contains("membership test")
  expect "{BadSet.too_few_elements}".contains("size")
  expect "{BadSet.too_many_elements}".contains("more elements than its size")
}
