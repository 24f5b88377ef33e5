// How titles and names are compared. They're always saved as they were typed.
import unicode

// For sorting and searching.
pub fn single_spaced(name: Str) -> Text { unicode.words(name).join(" ") }

// Two names are the same if their keys are.
pub fn key(name: Str) -> Text { unicode.name_key(single_spaced(name)) }

expect key(each("Blue Moon", " BLUE  moon ", "blue\u{a0}\tMoon")) == "blue moon"
expect key("BlueMoon") == "bluemoon"
