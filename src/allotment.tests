fn at(group: Size, branch: Size, class: Size) -> Place {
  Place { group, branch, class, seniority: 0 }
}

fn eligible(place: Place) -> Standing { Standing { claimed: place, proven: place } }
fn pending(place: Place) -> Standing { Standing { claimed: place, proven: none } }

// Writes each award as paid+held.
fn awards(standings: [Standing]) -> Text {
  allot(standings).map(award => "{award.paid}+{award.held}").join(" ")
}

test "a pending claim holds its share, and those behind it wait" {
  expect awards([pending(at(0, 0, 0)), eligible(at(0, 0, 1))]) == "0+1 0+0"
  expect awards([pending(at(0, 0, 0)), eligible(at(1, 0, 0))]) == "0+1 0+0"
}

test "a pending claim doesn't delay those ahead of it" {
  expect awards([eligible(at(0, 0, 0)), pending(at(0, 0, 1))]) == "1+0 0+0"
}

test "another branch, or a twin, is paid just their own part meanwhile" {
  expect awards([pending(at(0, 0, 0)), eligible(at(0, 1, 0))]) == "0+1/2 1/2+0"
  expect awards([pending(at(0, 0, 1)), eligible(at(0, 0, 1))]) == "0+1/2 1/2+0"
}

test "someone with a pending claim to an earlier class is paid what's theirs either way" {
  both = Standing { claimed: at(0, 0, 1), proven: at(0, 0, 3) }
  expect awards([both]) == "1+0"
  expect awards([both, eligible(at(0, 0, 2))]) == "0+1 0+0"
  expect awards([both, eligible(at(0, 0, 3)), eligible(at(0, 0, 3))]) == "1/3+2/3 0+0 0+0"
}

fn best_shares(standings: [Standing]) -> Text {
  List.filled_by(standings.size, person => "{best_share(standings, person)}").join(" ")
}

test "the most that someone could be due includes what's held for others" {
  expect best_shares([pending(at(0, 0, 0)), eligible(at(0, 0, 1)), eligible(at(0, 1, 0))])
    == "1/2 1/2 1/2"
  expect best_shares([pending(at(0, 0, 0)), eligible(at(0, 1, 0))]) == "1/2 1"
  expect best_shares([pending(at(0, 0, 0)), pending(at(1, 0, 0))]) == "1 1"
  expect best_shares([eligible(at(0, 0, 0)), pending(at(0, 0, 1))]) == "1 0"
}
