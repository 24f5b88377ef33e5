// Small labels that mean the same on every screen.
import avatar { Avatar }
import ../../share/direction { isolated, split_number, without_hidden_direction }
import ../../src/set_lists { ShownChange }

// `number` is the setup's place in its player's list, which gives it the same color everywhere.
pub view SetupBadge(name: Str, number: Int) {
  <span class="badge setup hue-{hue(number)}">{isolated(name)}</span>
}

pub fn hue(setup_number: Int) -> Int { setup_number % 6 + 1 }

pub view ChangeBadges(change: ShownChange) {
  <span class="from-to">
    <SetupBadge name={change.from.name} number={change.from.number}/>
    " → "
    <SetupBadge name={change.to.name} number={change.to.number}/>
  </span>
}

// The initials of "Bo (2)" are B2.
pub view PlayerAvatar(name: Str) {
  <Avatar
    name={without_hidden_direction(name).replace(" (", " ")}
    class.numbered={split_number(name) is not none}
  />
}
