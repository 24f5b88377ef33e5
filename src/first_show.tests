// Follows "A first show" in README.md, so change the two together.
import test_tabs { BrowserTab, css, open_tab }
import server/scenarios
import ./account { join_by_form }
import ./main { play }
import ./sample_show { add_on_page, figures }

fn add_setup(tab: BrowserTab, name: Str, seconds: Str) {
  tab.type("Instrument or tuning", name)
  tab.type("Seconds to change to it", seconds)
  tab.click("Add")
}

test "a newcomer who follows the README sees its figures" with scenarios, test_tabs {
  set_time_limit(2m)
  play(() => {
    ann = open_tab("/")
    join_by_form(ann, "Ann")
    ann.type("Band name", "Night Owls")
    ann.click("Start the band")
    ann.click("Songs")
    songs = [("Anchor", "3:00"), ("Bramble", "0:30"), ("Cinder", "4:00"), ("Dusk", "2:30")]
    for (title, length) in songs {
      ann.type("Title", title)
      ann.type("Length (m:ss)", length)
      ann.click("Add song")
    }

    ann.click(css("nav a[href$=parts]"))
    add_setup(ann, "Piano", "10")
    ann.click("Fill in the rest…")
    ann.click("With Piano")
    ann.click("Players")
    ann.click("Copy link")

    link = ann.copied() else never
    bo = open_tab("/join/{link.cut_text("/join/").1 else never}", browser: "private")
    join_by_form(bo, "Bo")
    bo.click("Join the band")
    add_setup(bo, "Guitar", "20")
    add_setup(bo, "Banjo", "45")
    for part in ["Guitar on Anchor", "Guitar on Dusk", "Banjo on Cinder", "Sit out Bramble"] {
      bo.click(part)
    }

    ann.click("Shows")
    ann.click("New show")
    ann.type("Venue or occasion", "The Cellar")
    ann.type("Date", "2027-03-05")
    ann.click("Add show")
    for (title, _) in songs { add_on_page(ann, title) }
    expect (figures(ann).first(), figures(ann).last()) == (some("0:35"), some("10:35"))
    expect ann.texts(css(".gap .pause"))
      == ["Straight in", "0:15 silence, waiting for Bo", "0:20 silence, waiting for Bo"]

    expect ann.is_visible("Move “Dusk” up to number 2, after “Anchor”")
    expect ann.is_visible("The best single move saves 0:20, and leaves 0:15 of silence.")
    ann.click("Make this move")
    expect figures(ann).first() == "0:15"

    bo.click("Shows")
    bo.click("The Cellar")
    bo.click("My sheet")
    expect bo.is_visible("Start with Guitar · 1 change")
    expect bo.texts(css(".line strong, .mark b, .mark p")) == [
      "Anchor",
      "Dusk",
      "Change from Guitar to Banjo",
      "Start now, for “Cinder”. Takes 45 s, and the band waits 0:15 for you.",
      "Bramble",
      "Cinder",
    ]
  })
}
