fn settled(amount: Rupees) -> Entitlement { Entitlement { due: amount, most: amount } }

fn dues(amounts: [Rupees], pension: Rupees) -> List<Rupees> {
  in_whole_rupees(amounts.map(settled), pension).map(each => each.due)
}

test "exactly 50 paise goes up, and anything less goes down" {
  expect nearest_rupee(0.49) == 0 and nearest_rupee(0.50) == 1
  expect nearest_rupee(7) == 7 and nearest_rupee(7.99) == 8
  expect nearest_rupee(Rupees.units(Int.max_value())) == 92_233_720_368_547_758
}

test "everyone gets the nearest rupee if the pension covers that" {
  expect dues([], 10).is_empty()
  expect dues([4.50, 3.50, 1.25, 0.75], 10.50) == [5, 4, 1, 1]
}

test "if it doesn't, those furthest from the next rupee go without" {
  expect dues([4.60, 3.70, 1.70], 10) == [4, 4, 2]
  expect dues([0.55, 0.60, 0.65, 0.60, 0.60], 3) == [0, 0, 1, 0, 0]
}

test "those with the same paise go without together" {
  expect dues([4500.50, 4500.50], 9001) == [4500, 4500]
  expect dues([4.70, 3.65, 1.65], 10) == [5, 3, 1]
}
