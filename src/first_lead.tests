// The example in README.md, step by step.
import test_tabs { css, open_tab }
import server/scenarios
import ./account { sign_in_by_form }
import ./main { play }

test "the first admin gets from an empty server to a lead" with scenarios, test_tabs {
  set_time_limit(2m)
  play(() => {
    tab = open_tab("/")
    sign_in_by_form(tab, "admin", "a-password")

    tab.click("Cars")
    for (year, model) in [("1956", "Ford Fairlane"), ("1957", "Chevrolet Bel Air")] {
      tab.click("List a car")
      tab.type("Year", year)
      tab.type("Make and model", model)
      tab.click("Save")
    }

    tab.click("Parts")
    tab.type("New kind", "Alternators")
    tab.click("Add")
    for donor in ["Lada 2107", "Volga GAZ-24", "Toyota Hilux"] {
      tab.click("List a part")
      tab.type("Donor vehicle", donor)
      tab.type("Name of the part", "Alternator")
      tab.type("Kind of part", "Alternators")
      tab.click("Save")
    }

    tab.click("Grid")
    for (car, donors) in [("Ford", "Lada Volga"), ("Chevrolet", "Lada Volga Toyota")] {
      for donor in donors.words() {
        tab.click(css(".square[aria-label^={donor}][aria-label*={car}]"))
        tab.click(css("dialog label", text: "Bolted on"))
        tab.click("Save my result")
        tab.click("Close")
      }
    }

    tab.click("Leads")
    expect tab.texts(css("h1, article hgroup > *"))
      == ["1 lead worth trying", "Toyota Hilux · Alternator", "Try it on the 1956 Ford Fairlane"]
  })
}
