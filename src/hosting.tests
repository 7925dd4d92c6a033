import json

// The name is a game's title, a town or a good, by its `place`.
fn is_accepted(name: Str, place: Int) -> Bool {
  names = List.filled_by(3, i => if i == place { json.quote(name) } else { Text(`"B"`) })
  setup =
    `{"title": TITLE, "towns": [{"name": "Ford"}, {"name": TOWN}], "goods": [GOOD], "roads": []}`
  body = setup.replace("TITLE", names[0]).replace("TOWN", names[1]).replace("GOOD", names[2])
  json.try_decode<NewGame>(body) is not none
}

// No white space comes after U+3000.
test "any character may be in a name but a control, and may be all of it unless it's blank" {
  place = each(0..3)
  for code in 0..=0x3100 {
    character = Char.of(u32(code)) else panic("it's below the surrogates")
    is_control = code is 0..=0x1f | 0x7f..=0x9f
    has_no_width = code is 0x200b..=0x200d | 0x2060
    for name in ["{character}a", "a{character}b", "a{character}"] {
      expect is_accepted(name, place) == not is_control
    }

    for name in ["{character}", "{character} {character}"] {
      expect is_accepted(name, place) == not (is_control or character.is_space() or has_no_width)
    }
  }
}
