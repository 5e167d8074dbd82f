test "a rider is only told to wait for a trip that's dry or drier" {
  given = each(Advice.all)
  expect answer(given).0.lower_ascii().contains("yes") == (given is :dry_later | :drier_later)
}
