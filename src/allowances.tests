test "the share is exact for the largest counts" {
  expect not is_over(25, 1 << 54, 1 << 56)
  expect is_over(25, (1 << 54) + 1, 1 << 56)
}
