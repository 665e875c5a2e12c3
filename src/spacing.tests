test "a key leaves out just the spaces between two wide characters that aren't Hangul" {
  characters: List<(Str, Bool)> = [
    ("駅", true),
    ("か\u{3099}", true),
    ("、", true),
    ("Ａ", true),
    ("👍🏽", true),
    ("감", false),
    ("a", false),
    ("1", false),
    ("é", false),
    ("ｶ", false),
    ("—", false),
    ("\u{200B}", false),
  ]

  for (first, is_first_wide) in characters {
    for (second, is_second_wide) in characters {
      space = if is_first_wide and is_second_wide { "" } else { " " }
      expect key_of("a {first} {second} {first} b") == "a {first}{space}{second}{space}{first} b"
    }
  }
}
