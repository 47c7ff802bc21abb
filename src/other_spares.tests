// The parts on people's shelves that aren't a car's options.
import test_tabs { BrowserTab, css, wait }
import server/scenarios { TestClient }
import ./book
import ./holds
import ./main { play }
import ./my_spares
import ./spares { Stock }
import ./helpers/answers { answer, is_gone, is_misfit, race_for }
import ./helpers/samples { shop_with_every_group }
import ./helpers/screens { address, donors, listing, no_option, no_spares, others_follow }
import ./helpers/shelves { holding, one, owners, recording, two }
import ./helpers/workshop { Workshop }

with scenarios, test_tabs

const is_held = "You're holding one for this car."

// The Volga is the Dodge's only option.
fn shop_with_volga_on_dodge() -> (Workshop, TestClient) {
  (shop, cuca) = shop_with_every_group()
  shop.yoel.send(shop.reporting("Dodge", "Volga", :bolted_on))
  (shop, cuca)
}

fn others(tab: BrowserTab) -> List<Text> { tab.texts(css("#others :is(.fit-row, p)")) }

fn has_section(tab: BrowserTab) -> Bool { tab.screen().contains("Other spares of this kind") }

test "an untried part follows the options once someone has a free one, and is no lead" {
  play(() => {
    (shop, cuca) = shop_with_volga_on_dodge()
    (tab, known) = (cuca.open_tab(address(shop, "Chevrolet")), cuca.send(Server.book.whole()))
    options = listing(tab)
    expect donors(tab) == ["Hyundai", "Lada", "Peugeot", "Toyota"] and not has_section(tab)

    shop.yoel.send(recording(shop, "Nissan", Stock { count: 2, note: "Calle 23, mornings" }))
    wait(2s)
    expect tab.is_visible("{no_spares} {others_follow}")
    expect listing(tab)
      == options + [
        "Other spares of this kind",
        "Nissan Alternator Proven on no car",
        "Yoel has 2 free",
        "Calle 23, mornings",
      ]

    tab.click(css(".fit-row", showing: "Nissan"))
    expect tab.texts(css("dialog hgroup > *")) == ["1957 Chevrolet Bel Air", "Nissan · Alternator"]
    expect tab.is_visible("Nobody has reported on this yet.")
    expect not tab.is_visible("Worth trying") and cuca.send(Server.book.whole()) == known
  })
}

test "those proven on the most cars come first, whether or not there's an option with a spare" {
  play(() => {
    (shop, cuca) = shop_with_volga_on_dodge()
    for part in ["Volga", "Toyota", "Nissan", "Mercedes", "Lada", "Kia", "Hyundai"] {
      shop.yoel.send(recording(shop, part, one))
    }

    tab = cuca.open_tab(address(shop, "Dodge"))
    expect tab.texts(css(".alert, .card :is(h2, .fit-row)")) == [
      "Proven swaps",
      "Volga Alternator 1 bolted on",
      "Other spares of this kind",
      "Hyundai Alternator Proven on 2 cars",
      "Lada Alternator Proven on 2 cars",
      "Toyota Alternator Proven on 1 car",
      "Kia Alternator Proven on no car",
      "Nissan Alternator Proven on no car",
    ]

    tab.type("Kind of part", "Brakes")
    expect tab.is_visible("{no_option} {others_follow}")
    expect listing(tab)
      == ["Other spares of this kind", "Mercedes Caliper Proven on 1 car", "Yoel has 1 free"]
  })
}

test "of two people after the last one, just its holder still sees it, and just for that car" {
  play(() => {
    (shop, cuca) = shop_with_volga_on_dodge()
    shop.yoel.send(recording(shop, "Nissan", one))
    rivals = [shop.dani, cuca]
    answers = race_for(rivals, holding(shop, "Chevrolet", "Nissan"))
    expect answers.sorted() == [is_gone, "ok"]

    for i, rival in rivals {
      tab = rival.open_tab(address(shop, "Chevrolet"))
      if answers[i] == "ok" {
        expect others(tab) == ["Nissan Alternator Proven on no car", "No free spare", is_held]
      } else {
        expect not has_section(tab)
      }

      tab.visit(address(shop, "Dodge"))
      expect not has_section(tab)
      tab.close()
    }

    scenarios.wait(48h)
    for rival in rivals {
      for car in ["Chevrolet", "Dodge"] {
        expect others(rival.open_tab(address(shop, car)))
          == ["Nissan Alternator Proven on no car", "Yoel has 1 free"]
      }
    }
  })
}

test "another spare is held and handed over like an option, and only a result makes it one" {
  play(() => {
    (shop, _) = shop_with_volga_on_dodge()
    shop.yoel.send(recording(shop, "Nissan", two))
    tab = shop.dani.open_tab(address(shop, "Ford"))
    tab.click("Hold one: Nissan · Alternator. Yoel has 2 free")
    expect others(tab) == ["Nissan Alternator Proven on no car", "Yoel has 1 free", is_held]
    expect tab.count(css(".offer button")) == 0
    expect answer(shop.dani, holding(shop, "Ford", "Nissan"))
      == "You already hold one of these for this car."

    yoel = shop.yoel.open_tab("/spares")
    yoel.click(css("button", text: "Handed over"))
    yoel.click("Yes, handed over")
    wait(2s)
    expect owners(shop, "Nissan") == ["Yoel 1"]
    expect others(tab) == ["Nissan Alternator Proven on no car", "Yoel has 1 free"]

    tab.visit("/spares")
    tab.click("Report a result: Nissan · Alternator on the 1956 Ford Fairlane")
    tab.click("Bolted on")
    tab.click("Save my result")
    tab.visit(address(shop, "Ford"))
    expect tab.texts(css("#group-proven b")) == ["Nissan", "Lada", "Hyundai"]
    expect not has_section(tab)
    tab.visit(address(shop, "Chevrolet"))
    expect tab.texts(css("#group-lead b")) == ["Nissan"] and not has_section(tab)
    tab.visit(address(shop, "Dodge"))
    expect others(tab) == ["Nissan Alternator Proven on 1 car", "Yoel has 1 free"]
  })
}

test "holds on other spares count towards the ten" {
  play(() => {
    (shop, _) = shop_with_volga_on_dodge()
    var ids = List<Text>()
    for part in ["Hyundai", "Kia", "Lada", "Nissan", "Toyota"] {
      shop.yoel.send(recording(shop, part, two))
      for car in ["Dodge", "Chevrolet"] { ids.push(shop.dani.send(holding(shop, car, part))) }
    }

    shop.yoel.send(recording(shop, "Volga", one))
    eleventh = holding(shop, "Chevrolet", "Volga")
    expect answer(shop.dani, eleventh) == "You can have up to ten holds. Cancel one first."
    shop.dani.send(Server.holds.cancel(ids[0]))
    expect answer(shop.dani, eleventh) == "ok"
  })
}

test "a part that's reported not to fit leaves the section, even for its holder" {
  play(() => {
    (shop, cuca) = shop_with_volga_on_dodge()
    for part in ["Nissan", "Peugeot"] { shop.yoel.send(recording(shop, part, two)) }
    _ = shop.dani.send(holding(shop, "Ford", "Nissan"))
    tab = shop.dani.open_tab(address(shop, "Ford"))
    expect tab.texts(css("#others b")) == ["Nissan"]

    cuca.send(shop.reporting("Ford", "Nissan", :no_fit))
    wait(2s)
    expect not has_section(tab) and tab.texts(css("#misfits b")) == ["Nissan", "Peugeot"]
    expect answer(cuca, holding(shop, "Ford", "Nissan")) == is_misfit
    expect shop.dani.send(Server.my_spares.whole()).holds.map(it => it.hold.is_misfit) == [true]

    tab.visit(address(shop, "Dodge"))
    expect tab.texts(css("#others .fit-row"))
      == ["Peugeot Alternator Proven on 1 car", "Nissan Alternator Proven on no car"]
  })
}
