fn settled(amount: Rupees) -> Entitlement { Entitlement { due: amount, most: amount } }

fn in_rupees(entitlements: List<Entitlement>, pension: Rupees) -> List<Entitlement> {
  PaiseMonth { pension, claimed: pension, entitlements }.in_whole_rupees()
}

fn dues(amounts: [Rupees], pension: Rupees) -> List<Rupees> {
  in_rupees(amounts.map(settled), pension).map(each => each.due)
}

test "exactly 50 paise goes up, and anything less goes down" {
  expect nearest_rupee(0.49) == 0 and nearest_rupee(0.50) == 1
  expect nearest_rupee(7) == 7 and nearest_rupee(7.99) == 8
  expect nearest_rupee(Rupees.units(Int.max_value())) == 92_233_720_368_547_758
}

test "everyone gets the nearest rupee if the pension covers that" {
  expect dues([], 10).is_empty()
  expect dues([4.50, 3.50, 1.25, 0.75], 10.50) == [5, 4, 1, 1]
}

test "if it doesn't, those furthest from the next rupee go without" {
  expect dues([4.60, 3.70, 1.70], 10) == [4, 4, 2]
  expect dues([0.55, 0.60, 0.65, 0.60, 0.60], 3) == [0, 0, 1, 0, 0]
}

test "those with the same paise go without together" {
  expect dues([4500.50, 4500.50], 9001) == [4500, 4500]
  expect dues([4.70, 3.65, 1.65], 10) == [5, 3, 1]
}

test "a rupee that must wait is held only for someone with a held share" {
  // If the held days are split with the rival, this could end as 1.67, 3.65 and 4.68.
  holder = Entitlement { due: 1.60, held: 4.75, most: 6.35 }
  expect in_rupees([holder, settled(3.65), Entitlement { most: 4.75 }], 10) == [
    Entitlement { due: 1, held: 5, most: 6 },
    Entitlement { due: 3, most: 4 },
    Entitlement { most: 5 },
  ]
}

test "a rupee doesn't wait if others would always go without first" {
  holder = Entitlement { due: 1.60, held: 4.73, most: 6.33 }
  expect in_rupees([holder, settled(3.67), Entitlement { most: 4.73 }], 10).map(each => each.due)
    == [1, 4, 0]
}
