import test_tabs { BrowserTab, css }
import server/scenarios
import ./main { play }
import ./spares { Stock }
import ./helpers/samples { shop_with_every_group }
import ./helpers/screens { choose_part }
import ./helpers/shelves { one, owners, recording }

with scenarios, test_tabs

test "a mechanic records spares, changes them and removes them" {
  play(() => {
    (shop, _) = shop_with_every_group()
    tab = shop.yoel.open_tab("/")
    tab.click("My spares")
    expect tab.is_visible("You haven't recorded any spares.")

    choose_part(tab, "Hyundai · Alternator")
    for count in ["0", "100"] {
      tab.type("How many you have", count)
      tab.click("Save")
      expect tab.is_visible("Enter a number from 1 to 99.")
    }

    tab.type("How many you have", "1")
    tab.type("Note", "Calle 23, mornings")
    tab.click("Save")
    expect tab.texts(css("#lines :is(h3, p)"))
      == ["Hyundai · Alternator", "1 spare", "Calle 23, mornings"]

    // Choosing that part again opens the same line.
    choose_part(tab, "Hyundai · Alternator")
    expect tab.value("Note") == "Calle 23, mornings"
    tab.type("How many you have", "4")
    tab.click("Save")
    expect tab.is_visible("4 spares") and owners(shop, "Hyundai") == ["Yoel 4"]

    tab.click("Remove Hyundai · Alternator")
    tab.click("Remove")
    expect owners(shop, "Hyundai") == []
  })
}

test "everyone sees a line in the list of parts, though the part is no car's option" {
  play(() => {
    (shop, cuca) = shop_with_every_group()
    shop.yoel.send(recording(shop, "Nissan", Stock { count: 2, note: "Calle 23" }))
    cuca.send(recording(shop, "Nissan", one))
    tab = shop.nena.open_tab("/parts")
    expect tab.texts(css(".owner")) == ["Cuca has 1 spare", "Yoel has 2 spares Calle 23"]
    expect tab.count(css("tr:has(.owner)", showing: "Nissan")) == 1

    expect not tab.is_visible("Remove Nissan · Alternator")
    tab.click("Edit Nissan · Alternator")
    expect tab.is_visible("Someone has spares of this part, so it can't be renamed.")
    expect tab.attribute("Donor vehicle", "readonly") is not none
  })
}
