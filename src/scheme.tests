import ./samples { sample_scheme_json }

test "the sample scheme is read in order" {
  scheme = Scheme.from_json(sample_scheme_json)
  expect scheme.groups.map(group => (group.branches, group.classes.size))
    == [(:separate, 4), (:pooled, 2)]
  expect scheme.groups[0].classes[1] == Class {
    name: "child under 25",
    relations: [:son, :daughter],
    order: :eldest_first,
    under_age: 25,
    marital_statuses: [:unmarried],
    income_below: 9000,
  }
}

test "the classes that are open to a relation are listed in the scheme's order" {
  scheme = Scheme.from_json(sample_scheme_json)
  (relation, expected) = each(
    (Relation.son, "0.1 child under 25, 0.2 disabled child"),
    (:father, "1.1 dependent father"),
    (:brother, ""),
  )
  listed = scheme.classes_open_to(relation)
    .map(open => "{open.group_index}.{open.class_index} {open.class.name}")
  expect listed.join(", ") == expected
}

table Slip             | right: Str        | wrong: Str       | path: Str {
  misspelled_condition | `"under_age"`     | `"underage"`     | "groups[0].classes[1].underage"
  age_of_zero          | `"under_age": 25` | `"under_age": 0` | "groups[0].classes[1].under_age"
  no_relations         | `["mother"]`      | `[]`             | "groups[1].classes[0].relations"
  no_statuses          | `["widowed"]`     | `[]`             | "groups[0].classes[0].marital_statuses"
  parents_in_a_branch  | `"pooled"`        | `"separate"`     | "groups[1]"
}

test "a slip in a scheme is refused, with where it is" {
  slip = each(Slip.all)
  source = sample_scheme_json.replace(slip.right, slip.wrong)
  expect Scheme.from_json(source) fails json.Error { path, .. } and path == slip.path
}

test "a parent, brother or sister can't be in a separate branch, even beside a child" {
  relation = each("mother", "father", "brother", "sister")
  source = sample_scheme_json.replace(`["daughter"]`, `["daughter", "` + relation + `"]`)
  expect Scheme.from_json(source) fails json.Error { .. }
}

test "a scheme needs a group, and a group needs a class" {
  groups = each("[]", `[{"branches": "pooled", "classes": []}]`)
  expect Scheme.from_json(`{"name": "Empty", "groups": ` + groups + "}") fails json.Error { .. }
}

test "relief may exceed 100 percent, but is whole and never negative" {
  source = sample_scheme_json.replace(
    `"groups"`,
    `"relief": [{"from": "2026-04-21", "percent": 110}], "groups"`,
  )
  expect Scheme.from_json(source).relief.map(relief => relief.percent) == [110]
  expect Scheme.from_json(source.replace("110", each("-1", "50.5"))) fails json.Error {
    path: "relief[0].percent",
    ..,
  }
}
