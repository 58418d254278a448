// Who is chosen, and who is listed, for what's typed under "Give it to".
import text_search
import ../../share/name_keys
import ../../share/name_keys { single_spaced }
import ../../src/delegating { Colleague }

// The person whose whole name this is. Names are compared as the server compares accounts', so at
// most one fits. A blank field names nobody, even if someone's name is invisible.
pub fn named(people: [Colleague], typed: Str) -> Colleague? {
  (key, words) = (name_keys.of(typed), single_spaced(typed))
  if words.is_empty() { return none }
  people.first_where(it => name_keys.of(it.name) == key) else named_in_turkish(people, words)
}

// A key doesn't pair the Turkish İ with i, and this does, so "irem" names İrem. It's only a second
// try, since "ipek" would fit both Ipek and İpek.
fn named_in_turkish(people: [Colleague], words: Str) -> Colleague? {
  people.first_where(it => text_search.equals_no_case(single_spaced(it.name), words))
}

// Whoever is chosen comes first, since that's whom Enter picks. Then come the others whose names
// contain what's typed. That's only a search, so it ignores accents too.
pub fn listed(people: [Colleague], typed: Str, chosen: Colleague?) -> List<Colleague> {
  words = single_spaced(typed)
  others = people.filter(it => it.id != chosen?.id)
  people.filter(it => it.id == chosen?.id)
    + others.filter(it => text_search.contains(single_spaced(it.name), words))
}
