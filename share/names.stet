// How titles and names are compared. They're always saved as they were typed.
import unicode

pub fn single_spaced(name: Str) -> Text { unicode.words(name).join(" ") }

// For sorting and searching. It's not for showing, since some invisible characters shape a word.
pub fn plain(name: Str) -> Text {
  var visible = Text("")
  for c in name.chars {
    if not unicode.is_default_ignorable(c) { visible.push_char(c) }
  }

  single_spaced(visible)
}

pub fn is_blank(name: Str) -> Bool { plain(name).is_empty() }

// Two names are the same if their keys are.
pub fn key(name: Str) -> Text { unicode.name_key(plain(name)) }

expect key(each("Blue Moon", " BLUE  moon ", "blue\u{a0}\tMoon")) == "blue moon"
expect key("BlueMoon") == "bluemoon"
