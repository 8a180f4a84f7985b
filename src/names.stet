// How the names of people and papers are matched.
import unicode

pub spec fn is_same_name(a: Str, b: Str) -> Bool { unicode.name_key(a) == unicode.name_key(b) }

pub spec fn has_no_repeats(names: [Text]) -> Bool {
  names.all_distinct(name => unicode.name_key(name))
}
