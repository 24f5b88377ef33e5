// The names that a band's screens give its players, so that no two are the same.
import unicode
import ../share/names { key }
import ./access { Viewer }
import ./account
import ./state { State }

// In the order of the band's `player_ids`.
pub fn in_band(db: State, viewer: Viewer) -> List<Text> {
  told_apart(viewer.band.player_ids.map(id => account.name_of(db, id)))
}

// `own` has the players' own names, in the order that they joined.
fn told_apart(own: [Text]) -> List<Text> {
  claim follow_the_rule(result, own)
  claim are_distinct(result)

  own_keys = own.map(name => key(name))
  var shown = List<Text>(), taken_keys = copy own_keys
  for who, name in own {
    invariant shown.size == who and taken_keys == own_keys + shown.map(it => key(it))
    invariant every done in 0..who { is_name_for(shown[done], done, own, shown[..done]) }

    is_first = not own_keys[..who].has(own_keys[who])
    given = if is_first { name } else { numbered(name, lowest_free(name, taken_keys)) }
    prove every other: Text { taken_keys.has(key(other)) == is_taken(other, own, shown) }
    taken_keys.push(key(given))
    shown.push(given)
  }

  shown
}

fn lowest_free(name: Str, taken_keys: [Text]) -> Int {
  claim result >= 2 and not taken_keys.has(key(numbered(name, result)))
  claim every lower in 2..result { taken_keys.has(key(numbered(name, lower))) }

  var number = 2
  while taken_keys.has(key(numbered(name, number))) { number += 1 }

  number
}

fn numbered(name: Str, number: Int) -> Text { "{unicode.trim(name)} ({number})" }

// ## What's proved

// `shown` has the right name for each of the band's current players, in the order that they joined.
pub spec fn are_right(shown: [Text], db: State, band_id: Text) -> Bool {
  band = db.bands.row(band_id) else return false
  follow_the_rule(shown, band.player_ids.map(id => account.name_of(db, id))) and are_distinct(shown)
}

// The harm to rule out is taking one player for another.
spec fn are_distinct(shown: [Text]) -> Bool {
  every who in 0..shown.size {
    every earlier in 0..who { key(shown[earlier]) != key(shown[who]) }
  }
}

spec fn follow_the_rule(shown: [Text], own: [Text]) -> Bool {
  shown.size == own.size
    and every who in 0..own.size { is_name_for(shown[who], who, own, shown[..who]) }
}

// `given` has the names that the players before `who` are shown under.
spec fn is_name_for(name: Text, who: Int, own: [Text], given: [Text]) -> Bool {
  if not is_among(own[who], own[..who]) { return name == own[who] }
  any number: Int {
    number >= 2
      and name == numbered(own[who], number)
      and not is_taken(name, own, given)
      and every lower in 2..number { is_taken(numbered(own[who], lower), own, given) }
  }
}

spec fn is_taken(name: Text, own: [Text], given: [Text]) -> Bool {
  is_among(name, own) or is_among(name, given)
}

spec fn is_among(name: Text, others: [Text]) -> Bool {
  any other in others { key(other) == key(name) }
}
