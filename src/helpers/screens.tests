// Reaching and reading the screens that several files of scenes visit.
import test_tabs { BrowserTab, css }
import server/scenarios { TestClient }
import ./workshop { Workshop }

// ## The grid and its sheets

// What each square in a part's row says, from the oldest of four cars to the newest.
pub fn squares(tab: BrowserTab, donor: Str) -> List<Text> {
  [2, 3, 4, 5].map(column => {
    name = tab.name_of(css("td:nth-child({column}) .square[aria-label^='{donor}']"))
    Text(name.cut_text(": ").1 else "")
  })
}

pub fn open_sheet(shop: Workshop, mechanic: TestClient, car: Str, part: Str) -> BrowserTab {
  mechanic.open_tab("/cars?fit={shop.id(car)}-{shop.id(part)}")
}

// ## Find a part

// The screen's address, for a car's alternators.
pub fn address(shop: Workshop, car: Str) -> Text {
  "/find?car={shop.id(car)}&kind={shop.id("Alternators")}"
}

// The groups, the parts and their spares, from the top of the screen.
pub fn listing(tab: BrowserTab) -> List<Text> { tab.texts(css(".card :is(h2, .fit-row, p)")) }

pub fn donors(tab: BrowserTab) -> List<Text> { tab.texts(css(".fit-row b")) }

pub const no_option =
  "This car has no option of this kind yet: no part known to go on it, and no lead."

pub const no_spares = "None of this car's options has a free spare."
pub const others_follow = "Other spares of this kind are listed below."

// ## My spares

// The count in the navigation, if there is one.
pub fn badge(tab: BrowserTab) -> List<Text> { tab.texts(css("nav .badge")) }

pub fn choose_part(tab: BrowserTab, label: Str) {
  tab.click("Record spares")
  tab.type("Part", label)
  tab.press("enter")
}
