// Ways to pass for "Yoel".
pub const imitations: List<Text> = [
  "Yoel",
  "YOEL",
  " Yoel  ",
  "Yoel.",
  "Yóel",
  "Yo\u{301}el",
  "YoeI",
  "Y0e1",
  "Yoel\u{200b}",                // a zero-width space
  "Yo\u{ad}el",                  // a soft hyphen
  "Yoel\u{a0}",                  // a no-break space
  "Yoel\u{3164}",                // a Hangul filler, which is a letter that draws nothing
  "Yoel\u{2800}",                // a blank in braille
  "Y\u{43e}el",                  // a Cyrillic o
  "\u{ff39}oel",                 // a wide Y
  "\u{202e}leoY",                // drawn from right to left
  "Y\u{665}el",                  // an Arabic five
  "Yoel{"\u{a0}".repeat(95)}x",  // spaces that can't wrap, and so push the x out of sight
]
