// Which spellings of a car, a kind or a part count as the same.
import calls { Edit }
import unicode
import server/scenarios
import ../share/spelling { Search, Searchable, name_key }
import ./account { signed_in }
import ./cars { CarDetails }
import ./kinds
import ./main { play }
import ./parts { PartDetails }
import ./helpers/answers { answer }

const car_is_listed = "That car is already listed."
const kind_is_listed = "That kind is already listed."
const part_is_listed = "That part is already listed for this donor."

test "a hyphen or a missing space doesn't list a car or a part twice" with scenarios {
  play(() => {
    admin = signed_in("admin")
    kind_id = admin.send(Server.kinds.add("Alternators"))
    peugeot = PartDetails { kind_id, donor: "Peugeot 405", name: "Alternator" }
    _ = admin.send(Server.parts.add(peugeot))
    _ = admin.send(Server.cars.add(CarDetails { year: 1957, model: "Bel Air" }))

    for donor in ["Peugeot-405", "Peugeot405"] {
      expect admin.send(Server.parts.add(PartDetails { ..peugeot, donor })) fails e
        and e.message == part_is_listed
    }

    expect admin.send(Server.cars.add(CarDetails { year: 1957, model: "Bel-Air" })) fails e
      and e.message == car_is_listed
  })
}

test "a space between two digits makes another bore, and a hyphen there is that space"
    with scenarios {
  play(() => {
    admin = signed_in("admin")
    kind_id = admin.send(Server.kinds.add("Brakes"))
    lada = PartDetails { kind_id, donor: "Lada 2107", name: "Cylinder 1-1/16" }
    for name in ["Cylinder 11/16", "Cylinder 1 1/16"] {
      _ = admin.send(Server.parts.add(PartDetails { ..lada, name }))
    }

    expect admin.send(Server.parts.add(lada)) fails e and e.message == part_is_listed
  })
}

test "a space beside punctuation makes another part, and one beside a digit and a letter doesn't"
    with scenarios {
  play(() => {
    admin = signed_in("admin")
    kind_id = admin.send(Server.kinds.add("Alternators"))
    for (name, expected) in [
      ("Alternator, 55 A", "ok"),
      ("Alternator,55 A", "ok"),
      ("Alternator, 55A", part_is_listed),
    ] {
      listing = Server.parts.add(PartDetails { kind_id, donor: "Lada", name })
      expect answer(admin, listing) == expected
    }
  })
}

test "each list refuses another spelling, whether it's added or renamed to" with scenarios {
  play(() => {
    (admin, listed, typed) = (signed_in("admin"), "GAZ 24", each("GAZ\u{2013}24", "gaz24"))

    kind_id = admin.send(Server.kinds.add(listed))
    other_kind = admin.send(Server.kinds.add("Other"))
    expect admin.send(Server.kinds.add(typed)) fails e and e.message == kind_is_listed
    expect admin.send(Server.kinds.rename(other_kind, Edit.of("Other", typed))) fails e
      and e.message == kind_is_listed
    expect admin.send(Server.kinds.rename(kind_id, Edit.of(listed, typed))) == typed

    (car, same_car) =
      (CarDetails { year: 1970, model: listed }, CarDetails { year: 1970, model: typed })
    car_id = admin.send(Server.cars.add(car))
    expect admin.send(Server.cars.add(same_car)) fails e and e.message == car_is_listed
    for other in [
      CarDetails { ..same_car, year: 1971 },
      CarDetails { ..same_car, model: "Other" },
    ] {
      renaming = Server.cars.update(admin.send(Server.cars.add(other)), Edit.of(other, same_car))
      expect admin.send(renaming) fails e and e.message == car_is_listed
    }

    expect admin.send(Server.cars.update(car_id, Edit.of(car, same_car))) == same_car

    part = PartDetails { kind_id, donor: listed, name: listed }
    same_part = PartDetails { kind_id, donor: typed, name: typed }
    part_id = admin.send(Server.parts.add(part))
    expect admin.send(Server.parts.add(same_part)) fails e and e.message == part_is_listed
    for other in [
      PartDetails { ..same_part, donor: "Other" },
      PartDetails { ..same_part, name: "Other" },
    ] {
      renaming = Server.parts.update(admin.send(Server.parts.add(other)), Edit.of(other, same_part))
      expect admin.send(renaming) fails e and e.message == part_is_listed
    }

    expect admin.send(Server.parts.update(part_id, Edit.of(part, same_part))) == same_part
  })
}

test "each character that Unicode calls a dash counts as a space" {
  for range in (unicode.property_ranges("Dash") else never).chunks(2) {
    for code in range[0]..=range[1] {
      dash = Char.of(code) else never
      expect name_key("{dash}Bel{dash}Air {dash} 1{dash}1/16{dash}") == name_key("Bel Air 1 1/16")
    }
  }
}

// Each piece has its class: a Letter, a Digit or something Other. The second is a Cyrillic a.
const pieces = [
  ("a", "L"),
  ("\u{430}", "L"),
  ("Ñ", "L"),
  ("й", "L"),
  ("1", "D"),
  ("6", "D"),
  ("/", "O"),
  ("½", "O"),
]

const gaps = ["", " ", "\u{a0}", "-", " \u{2014} "]

// Every name of that many pieces, each with its last piece's class, and a mark of what it means.
fn names_of(piece_count: Int) -> List<(Text, Text, Text)> {
  if piece_count == 1 {
    return pieces.map(((piece, class)) => (Text(piece), Text(class), Text(piece)))
  }

  var names = List<(Text, Text, Text)>()
  for (start, last_class, meaning) in names_of(piece_count - 1) {
    for (piece, class) in pieces {
      for gap in gaps {
        matters = gap != "" and "{last_class}{class}" is not "LD" | "DL"
        names.push(
          ("{start}{gap}{piece}", class, "{meaning}{if matters { "_" } else { "" }}{piece}")
        )
      }
    }
  }

  names
}

test "two names are the same just when they differ only in gaps that don't matter" {
  var keys = Map<Text, Text>(), meanings = Map<Text, Text>()
  for (name, _, meaning) in names_of(3) {
    for key in [name_key(name), name_key(unicode.nfd(name))] {
      expect keys.get_or_insert(meaning, key) == key
      expect meanings.get_or_insert(key, meaning) == meaning
    }
  }
}

expect name_key("ГАЗ-24") != name_key("GAZ-24")

test "a search finds a name by each of its spellings, and by any of its text as it's written" {
  var by_key = Map<Text, List<Text>>()
  for (name, _, _) in names_of(3) { by_key.get_or_insert(name_key(name), []).push(name) }
  for _, names in by_key {
    listed = Searchable([names[0]])
    for name in names {
      characters = name.chars.map(it => "{it}")
      for from in 0..characters.size {
        expect Search([characters[from..].join("")]).finds(listed)
        expect Search([characters[..from].join("")]).finds(listed)
      }
    }
  }
}
