// How a name, a title or a note is shown, so that it can't reorder the text around it. Pass each
// through here wherever it's seen, other than in the field where it's typed.
import unicode

// Right-to-left text goes between U+2068 and U+2069, which do what <bdi> does, but also work in a
// tooltip, a tab's title or a message from the server. Other text doesn't need them.
pub fn isolated(typed: Str) -> Text {
  visible = without_hidden_direction(typed)
  if not visible.chars.any(is_right_to_left) { return visible }

  // A space at either end would be drawn on the wrong side.
  var shown = Text("\u{2068}")
  for c in unicode.trim(visible).chars { shown.push_char(within_one_paragraph(c)) }
  shown + "\u{2069}"
}

// The number in "Bo (2)" isn't part of the name, so it stays on the right.
pub fn isolated_player(name: Str) -> Text {
  (own, number) = split_number(name) else return isolated(name)
  "{isolated(own)} ({number})"
}

pub fn split_number(name: Str) -> (Str, Str)? {
  (before, some(after)) = name.cut_last('(') else return none
  (own, number) = (try before.strip_suffix(" "), try after.strip_suffix(")"))
  if number.parse_digits(10) is none { none } else { (own, number) }
}

// Other invisible characters stay, since some join the parts of a word or an emoji.
pub fn without_hidden_direction(typed: Str) -> Text {
  var kept = Text("")
  for c in typed.chars {
    if not hides_a_direction(c) { kept.push_char(c) }
  }

  kept
}

fn hides_a_direction(c: Char) -> Bool {
  is_mark = c is '\u{61c}' | '\u{200e}' | '\u{200f}'
  is_override_or_the_like = c is '\u{202a}'..='\u{202e}' | '\u{2066}'..='\u{2069}'
  is_invisible_letter = c is '\u{115f}' | '\u{1160}' | '\u{3164}' | '\u{ffa0}'
  is_mark or is_override_or_the_like or is_invisible_letter
}

// The ranges that Unicode keeps for right-to-left scripts.
fn is_right_to_left(c: Char) -> Bool {
  Int(c) is 0x590..=0x8ff | 0xfb1d..=0xfdff | 0xfe70..=0xfefe | 0x10800..=0x10fff
    | 0x1e800..=0x1efff
}

// Each of these would end an isolate early, or cut it in two.
fn within_one_paragraph(c: Char) -> Char {
  match c {
    '\t'..='\r' | '\u{85}' | '\u{2029}' => ' '
    '\u{1c}'..='\u{1f}' => '\u{fffd}'
    else => c
  }
}

expect isolated("Bo\u{202e}") == "Bo"
expect isolated("עוד") == "\u{2068}עוד\u{2069}"
expect isolated("👩\u{200d}🎤") == "👩\u{200d}🎤"
expect isolated_player("דן (12)") == "\u{2068}דן\u{2069} (12)"
expect isolated_player("דן (בס)") == "\u{2068}דן (בס)\u{2069}"
