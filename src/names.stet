// How the names of people and papers are matched.
import unicode

// Keeps the first spelling of each name.
pub fn without_repeats(names: [Text]) -> List<Text> {
  claim has_no_repeats(result)
  claim every name in result { names.has(name) }
  claim every name in names { is_listed(name, result) }

  var kept = List<Text>(), keys = Set<Text>()
  for at, name in names {
    invariant keys.keys() == kept.map(each => unicode.name_key(each))
    invariant every each in kept { names.has(each) }
    invariant every each in names[..at] { is_listed(each, kept) }

    if keys.add(unicode.name_key(name)) { kept.push(name) }
  }

  kept
}

pub spec fn is_listed(name: Str, names: [Text]) -> Bool {
  names.any(other => is_same_name(other, name))
}

pub spec fn is_same_name(a: Str, b: Str) -> Bool { unicode.name_key(a) == unicode.name_key(b) }

pub spec fn has_no_repeats(names: [Text]) -> Bool {
  names.all_distinct(name => unicode.name_key(name))
}
