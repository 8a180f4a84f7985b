fn part_of(monthly: Rupees, days: Size, parts: Int = 1, relief: ReliefPercent = 0) -> Accrual {
  Accrual { days, monthly, relief, share: Share.one_in(parts) }
}

test "part of a month is rounded down to the paisa" {
  expect amount_of([], 31) == 0
  expect amount_of([part_of(9000, 16)], 31) == 4645.16
  expect amount_of([part_of(9000, 13, 2)], 31) == 1887.09
}

test "neither a day nor its relief is rounded by itself" {
  expect amount_of(List.filled(31, part_of(9000, 1)), 31) == 9000
  expect amount_of(List.filled(2, part_of(0.01, 14, relief: 100)), 28) == 0.02
  expect amount_of([part_of(0.01, 15, relief: 50), part_of(0.01, 15, relief: 150)], 30) == 0.02
}

test "a different share on every day is still exact" {
  // 1/(n(n+1)) is 1/n - 1/(n+1), so these add up to 1/1000 - 1/1031 of a day's pension.
  accruals = List.filled_by(31, day => part_of(1_031_000, 1, (1000 + day) * (1001 + day)))
  expect amount_of(accruals, 31) == 1
}

test "an amount is refused only if it can't be written" {
  largest = Rupees.units(Int.max_value())
  expect amount_of([part_of(largest, 31)], 31) == largest
  expect amount_of([part_of(0, 31, relief: Int.max_value())], 31) == 0
  expect amount_of([part_of(largest, 31, relief: each(1, Int.max_value()))], 31) fails TooLarge {}
}
