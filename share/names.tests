// Default_Ignorable_Code_Point, written out from Unicode's DerivedCoreProperties.txt.
table is_ignorable(code: Int) -> Bool {
  0xad or 0x34f or 0x61c or 0x115f..=0x1160 or 0x17b4..=0x17b5 or 0x180b..=0x180f => true
  0x200b..=0x200f or 0x202a..=0x202e or 0x2060..=0x206f or 0x3164 => true
  0xfe00..=0xfe0f or 0xfeff or 0xffa0 or 0xfff0..=0xfff8 => true
  0x1bca0..=0x1bca3 or 0x1d173..=0x1d17a or 0xe0000..=0xe0fff => true
  else => false
}

test "a character counts in a name unless it's default-ignorable, wherever it's put" {
  set_time_limit(2m)
  (first, last) = each((0, 0xd7ff), (0xe000, 0x1ffff), (0xdff00, 0xe10ff))
  for code in first..=last {
    c = Char.of(code) else never
    if is_ignorable(code) {
      expect key("{c} {c}Zo{c}e{c}\u{308} {c} Li{c} {c}") == "zoë li"
    } else {
      expect key("B{c}o") != "bo"
    }
  }
}
