import json
import test_tabs { css, open_tab }
import server/scenarios
import ./main { play }
import ./people { invited }
import ./helpers/samples { shop_with_every_group, shop_with_two_leads }
import ./helpers/screens { address }
import ./helpers/shelves { recording, two }

with scenarios

test "a mechanic switches to Spanish, which lasts through a reload" with test_tabs {
  play(() => {
    tab = shop_with_two_leads().yoel.open_tab("/leads")
    tab.click("Your menu")
    tab.click("Español")
    expect tab.is_visible("2 pistas para probar")
    tab.click("Carros")
    tab.reload()
    expect tab.texts(css("li:last-child .badge")) == ["5 comprobadas", "1 pista", "1 en discusión"]
    tab.click("Tu menú")
    tab.click("English")
    expect tab.is_visible("5 proven")
  })
}

test "a visitor can choose Spanish, and is then refused in Spanish" with test_tabs {
  play(() => {
    tab = open_tab("/")
    tab.click("Español")
    tab.type("Correo", "admin@example.com")
    tab.type("Contraseña", "a-wrong-one")
    tab.click("Entrar")
    expect tab.is_visible("Esos datos no coinciden con ninguna cuenta.")
  })
}

test "a mechanic who follows a link to People is refused in Spanish" with test_tabs {
  play(() => {
    tab = invited("Yoel").0.open_tab("/people?lang=es")
    expect tab.texts(css("h1")) == ["No tienes permiso para hacer eso."]
  })
}

test "a spare is found, held and handed over in Spanish" with test_tabs {
  play(() => {
    (shop, cuca) = shop_with_every_group()
    shop.yoel.send(recording(shop, "Toyota", two))
    tab = cuca.open_tab("{address(shop, "Ford")}&lang=es")
    expect tab.is_visible("Carro afín: 1957 Chevrolet Bel Air")
    tab.click("Apartar uno: Toyota · Alternator. Yoel tiene 2 libres")

    owner = shop.yoel.open_tab("/spares?lang=es")
    expect owner.is_visible("Apartado por Cuca para el 1956 Ford Fairlane")
    owner.click(css("button", text: "Entregado"))
    owner.click("Sí, lo entregué")
    expect owner.is_visible("1 repuesto")
    tab.click("Mis repuestos")
    expect tab.texts(css("#reminders :is(h2, h3)"))
      == ["¿Cómo le entró?", "Toyota · Alternator en el 1956 Ford Fairlane"]
  })
}

test "other spares are listed and held in Spanish" with test_tabs {
  play(() => {
    (shop, cuca) = shop_with_every_group()
    for part in ["Nissan", "Mercedes"] { shop.yoel.send(recording(shop, part, two)) }
    tab = cuca.open_tab("{address(shop, "Chevrolet")}&lang=es")
    more = "Más abajo hay otros repuestos de este tipo."
    expect tab.is_visible("Ninguna de las opciones para este carro tiene un repuesto libre. {more}")
    tab.click("Apartar uno: Nissan · Alternator. Yoel tiene 2 libres")
    expect tab.texts(css("#others :is(hgroup > *, .support, .offer p)")) == [
      "Otros repuestos de este tipo",
      "No son opciones: nadie los ha probado en este carro, y no son pistas.",
      "Sin comprobar en ningún carro",
      "Yoel tiene 1 libre",
    ]

    tab.type("Tipo de pieza", "Brakes")
    expect tab.has_text(css(".alert"), "Este carro aún no tiene opciones de este tipo")
    expect tab.texts(css("#others .support")) == ["Comprobada en 1 carro"]
  })
}

const catalog: [u8] = embed "../site/catalogs/es.json"

// These sentences come from the library for accounts, and `stet build` doesn't list them.
test "every refusal of a change to an account has its Spanish" {
  play(() => {
    spanish = json.decode<Map<Text, Text>>(catalog)
    accounts = [invited("Yoel"), invited("Nena", :senior), invited("Raul", :admin)]
    var refusals = Set<Text>()
    for (caller, _) in accounts {
      for id in accounts.map(it => it.1) + ["gone"] {
        for change in [
          Server.people.withdraw(id),
          Server.people.set_disabled(id, false),
          Server.people.set_role(id, :senior),
          Server.people.invite("Other", "yoel@example.com", :mechanic),
        ] {
          caller.send(change) catch refusal { refusals.add(refusal.message) }
        }
      }
    }

    expect refusals.size > 0
    for message in refusals { expect spanish.has("text: {message}") }
  })
}
