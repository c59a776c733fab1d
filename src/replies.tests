test "a listing's count is plain digits, however long it is" {
  expect listing(List.filled(2_000, "x")).starts_with("OK 2000 lines\nx\n")
}
