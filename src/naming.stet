// What a name or a title may be. Each kind's limit is written only in its type, with the message
// that a form shows. share/names.stet says how names are compared.
import calls
import json { Json }
import ../share/direction { isolated }
import ../share/names

pub type UserName = Text
  where not it.is_blank() and it.char_count() <= 100, "Enter a name of up to 100 characters."

// A band's or a show's name, or a song's title.
pub type Name = Text
  where not it.is_blank() and it.char_count() <= 80, "Enter a name of up to 80 characters."

// A setup's or a break's name.
pub type ShortName = Text
  where not it.is_blank() and it.char_count() <= 30, "Enter a name of up to 30 characters."

// The names that a new one has to differ from. A refusal is `lead_in` and then the one it matches.
pub data Taken { others: List<Text> = [], lead_in: Text = "" }

// Every mutation that takes a name calls this, and T is one of the types above. A name either stays
// as it `was`, or else is free and not blank. The types can't refuse one that's only invisible
// characters, since older rows may have it.
pub fn check<T: Json + Shown + Owned>(
  name: T,
  was: Str? = none,
  taken: Taken = Taken {},
  field: Str = "name",
) {
  typed = "{name}"
  if was == typed { return }
  if names.is_blank(typed) { fail calls.invalid(message_of<T>(), field: field) }
  key = names.key(typed)
  if taken.others.first_where(other => names.key(other) == key) is some(same) {
    fail calls.invalid("{taken.lead_in} {isolated(same)}.")
  }
}

// The message in T's `where`, which is what it says of an empty name.
fn message_of<T: Json + Owned>() -> Text {
  _ = json.decode<T>(`""`) catch refusal { return "{refusal}" }
  panic("no type of name allows an empty one")
}
