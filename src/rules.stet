// The rules about how a chain may change, which `State.rules` applies to every change. Each is
// given a chain as it `was` and as it is `now`. They don't call the helpers that the mutations use,
// since a mistake in one of those would then be in the rule too.
import ./chain { Chain }

pub fn is_started_by_director(was: Chain?, now: Chain?, user_id: Str, is_director: Bool) -> Bool {
  was is not none or (is_director and now?.director_id == user_id)
}

pub fn nobody_asks_themselves(was: Chain?, now: Chain?) -> Bool {
  new = now else return true
  every number in part_count(was)..new.parts.size {
    not is_asker(new, number, new.parts[number].holder_id)
  }
}

fn part_count(found: Chain?) -> Size { found?.parts.size else 0 }

fn is_asker(of: Chain, number: Size, user_id: Str) -> Bool {
  match of.parts[number].parent {
    some(parent) => of.parts[parent].holder_id == user_id
    none => of.director_id == user_id
  }
}
