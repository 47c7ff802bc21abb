// These measure the navigation, the screens for spares and the question about disabling, in both
// languages.
import test_tabs { BrowserTab, becomes_true, css, wait }
import server/scenarios
import ./cars { CarDetails }
import ./holds
import ./main { play }
import ./parts { PartDetails }
import ./spares { Stock }
import ./helpers/accounts { rename }
import ./helpers/samples { shop_with_every_group }
import ./helpers/screens { address }
import ./helpers/shelves { holding, recording }
import ./helpers/workshop { Workshop }

with scenarios, test_tabs

// Yoel's screens have one of everything, and each name and note is as long as it can be.
fn shop_with_longest_names() -> Workshop {
  var (shop, cuca) = shop_with_every_group()
  (name, note) = ("W".repeat(60), "W".repeat(200))
  shop.ids["Long"] = shop.nena.send(Server.cars.add(CarDetails { year: 1950, model: name }))
  details = PartDetails { kind_id: shop.id("Alternators"), donor: name, name }
  shop.ids["Wide"] = shop.nena.send(Server.parts.add(details))
  for part in ["Wide", "Lada", "Hyundai"] {
    shop.dani.send(shop.reporting("Long", part, :bolted_on))
    shop.yoel.send(recording(shop, part, Stock { count: 99, note }))
  }

  shop.yoel.send(Server.holds.hand_over(shop.yoel.send(holding(shop, "Long", "Wide"))))
  for (holder, part) in [(shop.yoel, "Lada"), (cuca, "Wide")] {
    _ = holder.send(holding(shop, "Long", part))
  }

  cuca.send(shop.reporting("Long", "Lada", :no_fit))
  expect rename(shop.yoel, "W".repeat(100)) == "ok"
  expect rename(cuca, "C{"W".repeat(99)}") == "ok"
  shop
}

fn expect_whole_navigation(tab: BrowserTab, width: Int) {
  (links, menu) = (tab.bounding_boxes(css("nav a")), tab.bounding_box(css(".account")))
  expect links.size == 8 and not tab.overflows_horizontally(css("html, nav, nav a"))
  for i, link in links {
    expect link.x >= 0.0 and link.x + link.width <= F64(width) and link.width >= 32.0
    expect not link.overlaps(menu)
      and (i == 0 or links[i - 1].x + links[i - 1].width <= link.x + 0.5)
  }
}

test "the navigation fits a phone, and every wider screen" {
  set_time_limit(2m)
  play(() => {
    tab = shop_with_longest_names().yoel.open_tab("/spares?lang={each("en", "es")}")
    expect tab.texts(css("nav .badge")) == ["3"]
    for width in [360, 640, 767, 768, 769, 959, 960, 1215, 1216, 1600] {
      tab.resize(width, 800)
      expect_whole_navigation(tab, width)
    }
  })
}

test "the screens that show spares fit a phone, with the longest names and notes" {
  set_time_limit(2m)
  play(() => {
    shop = shop_with_longest_names()
    tab = shop.yoel.open_tab("/?lang={each("en", "es")}")
    tab.resize(360, 800)
    for place in [
      address(shop, "Long"),
      address(shop, "Ford"),
      "/cars/{shop.id("Long")}",
      "/parts",
      "/spares",
    ] {
      tab.visit(place)
      expect not tab.overflows_horizontally(css("html, main, .card, .card *"))
      expect_whole_navigation(tab, 360)
    }

    for opener in [
      ".hold .row > :first-child[aria-label*=CW]",
      "#lines .card:first-child .title > :last-child",
      "main .primary",
    ] {
      tab.click(css(opener))
      expect tab.count(css("dialog")) == 1 and not tab.overflows_horizontally(css("html, dialog"))
      tab.press("escape")
    }
  })
}

test "the other spares fit a phone, both free and held" {
  set_time_limit(2m)
  play(() => {
    shop = shop_with_longest_names()
    tab = shop.dani.open_tab("{address(shop, "Ford")}&lang={each("en", "es")}")
    tab.resize(360, 800)
    everything = css("html, main, .alert, .card, .card *")
    expect tab.count(css("#others .note")) == 1 and not tab.overflows_horizontally(everything)
    tab.click(css("#others .offer button"))
    expect tab.count(css("#others a")) == 1 and not tab.overflows_horizontally(everything)
  })
}

test "what Find a part says of a late list or a late hold fits a phone" {
  set_time_limit(2m)
  play(() => {
    shop = shop_with_longest_names()
    (language, loading, not_loaded, held) = each(
      ("en", "Loading the list…", "The list couldn't be loaded.", "is held for you for 48 hours"),
      ("es", "Cargando la lista…", "No se pudo cargar la lista.", "queda apartado para ti por 48"),
    )

    tab = shop.dani.open_tab("{address(shop, "Long")}&lang={language}")
    tab.resize(360, 800)
    tab.set_network(:late_reply(4s))
    tab.click(css(".offer button[aria-label*='WW · WW']"))
    tab.type(css("label:first-child select"), "1956 Ford Fairlane")
    expect tab.is_visible(loading)
    expect becomes_true(5s, () => tab.has_text(css(".toast"), held))
    expect not tab.overflows_horizontally(css("html, .toasts, .toast"))
    expect tab.bounding_box(css(".toast")).x >= 0.0

    tab.set_network(:offline)
    tab.type(css("label:last-child select"), "Brakes")
    wait(1m)
    expect tab.has_text(css(".empty"), not_loaded)
    expect not tab.overflows_horizontally(css("html, .empty"))
  })
}

test "the question about disabling fits a phone, with the longest name" {
  set_time_limit(2m)
  play(() => {
    (shop, name) = (shop_with_longest_names(), "W".repeat(100))
    (language, question, ending) = each(
      ("en", "Disable {name}?", "Their results stay."),
      ("es", "¿Desactivar a {name}?", "Sus resultados se quedan."),
    )

    tab = shop.nena.open_tab("/people?lang={language}")
    tab.resize(360, 800)
    tab.click(css("button[aria-label$='yoel@example.com']"))
    tab.click(css("[role=menuitem]"))
    expect tab.is_visible(question) and tab.has_text(css("dialog"), ending)
    expect not tab.overflows_horizontally(css("html, dialog, dialog *"))
  })
}
