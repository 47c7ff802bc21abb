// What becomes of a note that's been typed but not saved.
import test_tabs { css }
import server/scenarios
import ./main { play }
import ./workshop { open_workshop }

with scenarios

test "a press beside the sheet doesn't lose a half-written note" with test_tabs {
  play(() => {
    tab = open_workshop().dani.open_tab("/leads")
    opener = "I've tried it: Toyota Hilux · Alternator on the 1956 Ford Fairlane"
    tab.click(opener)
    tab.type("Note for the next mechanic", "Use the long belt.")
    tab.point_at(css("dialog"), -200.0, 300.0)
    tab.pointer_down()
    tab.pointer_up()
    expect tab.count(css("dialog")) == 0
    tab.click(opener)
    expect tab.value("Note for the next mechanic") == "Use the long belt."
  })
}
