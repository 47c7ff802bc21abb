// These measure the navigation, and the screens for spares, in both languages.
import test_tabs { BrowserTab, css }
import server/scenarios
import ./given_up_names { rename }
import ./main { play }
import ./yard { open_yard }

with scenarios, test_tabs

fn expect_whole_navigation(tab: BrowserTab, width: Int) {
  (links, menu) = (tab.bounding_boxes(css("nav a")), tab.bounding_box(css(".account")))
  expect links.size == 8 and not tab.overflows_horizontally(css("html, nav, nav a"))
  for i, link in links {
    expect link.x >= 0.0 and link.x + link.width <= F64(width) and link.width >= 32.0
    expect not link.overlaps(menu)
      and (i == 0 or links[i - 1].x + links[i - 1].width <= link.x + 0.5)
  }
}

test "the navigation fits a phone, and every wider screen" {
  set_time_limit(2m)
  play(() => {
    (shop, _) = open_yard()
    expect rename(shop.yoel, "W".repeat(100)) is none
    tab = shop.yoel.open_tab("/spares?lang={each("en", "es")}")
    for width in [360, 640, 767, 768, 769, 959, 960, 1215, 1216, 1600] {
      tab.resize(width, 800)
      expect_whole_navigation(tab, width)
    }
  })
}
