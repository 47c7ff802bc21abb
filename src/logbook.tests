import test_tabs { css }
import server/scenarios { wait }
import ./main { play }
import ./helpers/samples { shop_with_two_leads }

with scenarios

test "the logbook has the newest first, and finds a note or the user's own results" with test_tabs {
  play(() => {
    shop = shop_with_two_leads()
    wait(3h)
    shop.dani.send(shop.reporting("Ford", "Kia", :machined, "Rebajé el buje 2 mm"))
    tab = shop.nena.open_tab("/logbook")
    expect tab.texts(css("tbody td"))[1..5]
      == ["Needed machining", "Rebajé el buje 2 mm", "Dani", "now"]
    expect tab.texts(css("tbody time"))[1] == "3 hours ago"

    tab.type("Search", "ford REBAJE")
    wait(1s)
    expect tab.texts(css("tbody b")) == ["Kia Bongo · Drum"]
    tab.click(css("tbody button"))
    expect tab.texts(css("dialog h2")) == ["1956 Ford Fairlane"]

    tab.visit("/logbook")
    tab.click("Only mine")
    expect tab.texts(css("tbody b")) == ["Volga GAZ-24 · Alternator", "Lada 2107 · Alternator"]
  })
}

test "the pages have each result once, and a filter counts only its own" {
  play(() => {
    yoel = shop_with_two_leads().yoel
    pages =
      [1, 2, 3].map(n => yoel.send(Server.logbook.page(Query { page: n, page_size: 10 }, false)))
    expect pages.map(it => it.rows.size) == [10, 10, 4]
    expect Set.of(pages.flat_map(it => it.rows.map(entry => entry.id))).size == 24

    failures = yoel.send(Server.logbook.page(Query { filter: "outcome:no_fit" }, false))
    expect failures.total == 2 and failures.rows.map(entry => entry.mechanic) == ["Nena", "Yoel"]
  })
}

test "a search goes by its first 20 words" {
  play(() => {
    shop = shop_with_two_leads()
    words = List.filled_by(20, n => "buje{n}")
    shop.dani.send(shop.reporting("Ford", "Kia", :machined, words.join(" ")))
    for (matching, total) in [(19, 0), (20, 1)] {
      query = Query { search: "{words[..matching].join(" ")} torno" }
      expect shop.dani.send(Server.logbook.page(query, false)).total == total
    }
  })
}
