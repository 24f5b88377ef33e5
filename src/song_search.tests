// Finding a song in the boxes for adding and swapping.
import test_tabs { css }
import server/scenarios
import ./main { play }
import ./sample_show { the_cellar }

with scenarios, test_tabs

test "a whole title is listed first, for Enter to pick" {
  play(() => {
    show = the_cellar()
    show.learn_fable()
    for title in ["A Fable", "Fabled"] { _ = show.band.add_song(title) }
    tab = show.open(show.band.ann)
    tab.click("Swap for… (Dusk)")
    tab.type("Song to swap for", "fab")
    expect tab.texts(css("[role=option]")) == ["A Fable (3:00)", "Fable (3:00)", "Fabled (3:00)"]
    tab.type("Song to swap for", "fable")
    expect tab.texts(css("[role=option]")) == ["Fable (3:00)", "A Fable (3:00)", "Fabled (3:00)"]
    tab.press_in("Song to swap for", "enter")
    expect tab.texts(css(".song strong")) == ["Anchor", "Bramble", "Cinder", "Fable", "Ember"]

    tab.click("Undo")
    tab.type("Add a song", "FABLE")
    tab.press_in("Add a song", "enter")
    expect tab.texts(css(".song strong"))[3..] == ["Dusk", "Ember", "Fable"]
  })
}
