// What the dialogs that add or edit something have in common.
import test_tabs { css }
import server/scenarios { wait }
import ./main { play }
import ./sample_show { with_interval }

with scenarios, test_tabs

test "Cancel saves nothing, and the dialog next opens as it first did" {
  set_time_limit(2m)
  play(() => {
    show = with_interval()
    (band, tab) = ("/bands/{show.band.id}", show.open(show.band.ann))
    at_show = tab.address()
    for (path, menu, opener, field, first_text) in [
      (band, "", "New show", "Venue or occasion", ""),
      (at_show, "More for this show", "Edit details", "Venue or occasion", "The Cellar"),
      (at_show, "", "Add a break after Dusk", "Name", "Interval"),
      (at_show, "", "Edit Interval", "Name", "Interval"),
      ("{band}/songs", "", "Edit Anchor", "Title", "Anchor"),
      ("{band}/parts", "", "Edit Piano", "Name", "Piano"),
    ] {
      tab.visit(path)
      before = tab.screen()
      for _ in 0..2 {
        if menu != "" { tab.click(menu) }
        tab.click(opener)
        input = css("dialog form > div:first-of-type input")
        expect tab.has_text(css("dialog form > div:first-of-type"), field)
        expect tab.value(input) == first_text
        tab.type(input, "Zephyr")
        tab.click("Cancel")
        wait(2s)
        expect tab.count(css("dialog")) == 0 and tab.screen() == before
      }
    }
  })
}
