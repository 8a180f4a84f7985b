// How the names of people and papers are matched.
import unicode
import ./facts { Relative }

// Two names match if they have the same key. It ignores case, the zero-width joiner and non-joiner,
// and spaces at either end, and treats a run of spaces as one.
pub fn name_key(name: Str) -> Text {
  // The joiners go first, since one can hide a run of spaces, or part a letter from its accent.
  visible = name.replace("\u{200c}", "").replace("\u{200d}", "")
  unicode.name_key(unicode.words(visible).join(" "))
}

// Keeps the first spelling of each name.
pub fn without_repeats(names: [Text]) -> List<Text> {
  claim has_no_repeats(result)
  claim every name in result { names.has(name) }
  claim every name in names { is_listed(name, result) }

  var kept = List<Text>(), keys = Set<Text>()
  for name in names {
    invariant keys.keys() == kept.map(each => name_key(each))

    if keys.add(name_key(name)) { kept.push(name) }
  }

  kept
}

pub spec fn is_listed(name: Str, names: [Text]) -> Bool {
  names.any(other => is_same_name(other, name))
}

pub spec fn is_same_name(a: Str, b: Str) -> Bool { name_key(a) == name_key(b) }

pub spec fn has_no_repeats(names: [Text]) -> Bool { names.all_distinct(name => name_key(name)) }

// `by_name` takes the key of each name to that relative's position, and has no other keys.
pub spec fn indexes_the_names(by_name: Map<Text, Size>, relatives: [Relative]) -> Bool {
  (every index, relative in relatives { by_name.get(name_key(relative.name)) == index })
    and every key, index in by_name {
      index < relatives.size and name_key(relatives[index].name) == key
    }
}
