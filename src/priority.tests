fn at(group: Size, branch: Size, class: Size, seniority: Int = 0) -> Place? {
  Place { group, branch, class, seniority }
}

fn shares(places: [Place?]) -> Text {
  List.filled_by(places.size, person => "{share_due(places, person)}").join(" ")
}

test "an earlier class comes first, and then seniority" {
  expect shares([at(0, 0, 1, -9), at(0, 0, 0)]) == "0 1"
  expect shares([at(0, 0, 1, 7), none, at(0, 0, 1, 3)]) == "0 0 1"
}

test "each branch gets an equal part, whatever class is first in it" {
  expect shares([at(0, 0, 0), at(0, 0, 1), at(0, 1, 1), at(0, 1, 2)]) == "1/2 0 1/2 0"
}

test "those who stand level divide their branch's part" {
  expect shares([at(0, 0, 0), at(0, 1, 1), at(0, 1, 1), at(0, 1, 1)]) == "1/2 1/6 1/6 1/6"
}

test "a later group waits for every branch of an earlier one" {
  expect shares([at(1, 0, 0), at(0, 1, 3)]) == "0 1"
  expect shares([at(1, 0, 0), none]) == "1 0"
}
