import server/scenarios
import ../share/spelling { name_key }
import ./cars { CarDetails }
import ./kinds
import ./main { play }
import ./parts { PartDetails }
import ./people { invited }
import ./helpers/answers { answer, has_hidden_character }
import ./helpers/samples { shop_with_one_square, shop_with_two_leads }

expect check_name("Москвич 412, 1½\u{2033}\u{a0}ñ", none) succeeds
expect check_name("Lada\u{200b}", "Lada\u{200b}") succeeds

test "a new name with a hidden character is refused" {
  hidden = each("\u{200b}", "\u{ad}", "\u{202e}", "\u{3164}", "\u{2800}", "\u{1}")
  expect check_name("La{hidden}da", "Lada") fails _
}

test "a hidden character doesn't get a car, a kind or a part listed twice" with scenarios {
  play(() => {
    shop = shop_with_one_square()
    toyota = shop.record("Buick", "Toyota").part.details
    for listing in [
      Server.cars.add(CarDetails { year: 1953, model: "Buick Special\u{200b}" }),
      Server.kinds.add("Alternators\u{200b}"),
      Server.parts.add(PartDetails { ..toyota, donor: "Toyota Hilux\u{200b}" }),
      Server.parts.add(PartDetails { ..toyota, name: "Alternator\u{200b}" }),
    ] {
      expect shop.nena.send(listing) fails e and e.message.contains("has a hidden character")
    }
  })
}

test "an emoji is allowed, unless it includes an invisible character" with scenarios {
  play(() => {
    (nena, _) = invited("Nena", :senior)
    expect answer(nena, Server.kinds.add("🔧 Tools")) == "ok"
    for name in ["\u{2699}\u{fe0f} Gears", "👨\u{200d}🔧 Repairs"] {
      expect answer(nena, Server.kinds.add(name)) == has_hidden_character
    }
  })
}

// U+FFFC is left where a picture was, and U+2028 and U+000B are word processors' line breaks.
test "a part that didn't fit can't be listed again by pasting its name" with scenarios {
  play(() => {
    shop = shop_with_two_leads()
    peugeot = shop.record("Ford", "Peugeot").part.details
    for donor in ["Peugeot 405\u{fffc}", "Peugeot\u{2028}405", "Peugeot\u{b}405"] {
      expect shop.nena.send(Server.parts.add(PartDetails { ..peugeot, donor })) fails e
        and e.message.contains("has a hidden character")
    }
  })
}

// Beyond Unicode's own classes, Chromium draws nothing for U+2800 and U+FFFC.
test "the only blanks that a name may have are the two that look like a space, and count as one" {
  var allowed = List<Text>()
  for code in 0..0xe1000 {
    character = Char.of(code) else continue
    is_blank = character.is_space()
      or unicode.is_default_ignorable(character)
      or unicode.category(character) is :control | :format
      or character is '\u{2800}' | '\u{fffc}'
    if not is_blank { continue }
    check_name("Lada{character}2107", none) catch _ { continue }
    allowed.push("{character}")
  }

  expect allowed == [" ", "\u{a0}"]
  for blank in allowed { expect name_key("Lada{blank}2107") == name_key("Lada 2107") }
}
