// Finding a song, in the songs' table and in the boxes for adding and swapping.
import test_tabs { css }
import server/scenarios
import ./main { play }
import ./sample_show { add_on_page, swap_on_page, the_cellar }

with scenarios, test_tabs

test "a whole title is listed first, for Enter to pick" {
  play(() => {
    show = the_cellar()
    show.learn_fable()
    for title in ["A Fable", "Fabled"] { _ = show.band.add_song(title) }
    tab = show.open(show.band.ann)
    tab.click("Swap for… (Dusk)")
    tab.type("Song to swap for", "fab")
    expect tab.texts(css("[role=option]")) == ["A Fable (3:00)", "Fable (3:00)", "Fabled (3:00)"]
    tab.type("Song to swap for", "fable")
    expect tab.texts(css("[role=option]")) == ["Fable (3:00)", "A Fable (3:00)", "Fabled (3:00)"]
    tab.press_in("Song to swap for", "enter")
    expect tab.texts(css(".song strong")) == ["Anchor", "Bramble", "Cinder", "Fable", "Ember"]

    tab.click("Undo")
    add_on_page(tab, "FABLE")
    expect tab.texts(css(".song strong"))[3..] == ["Dusk", "Ember", "Fable"]
  })
}

// Every title of one or two of these words, so that each is part of others at either end, or
// differs from one only by an accent.
fn crowded_titles() -> List<Text> {
  words: List<Text> = ["oh", "olé", "ole"]
  words + words.flat_map(first => words.map(second => "{first} {second}"))
}

test "any song's whole title puts it first, and the others keep their order" {
  set_time_limit(2m)
  play(() => {
    show = the_cellar()
    for title in crowded_titles() { _ = show.band.add_song(title) }
    (tab, box) = (show.open(show.band.ann), each("Add a song", "Song to swap for"))
    if box == "Song to swap for" { tab.click("Swap for… (Dusk)") }
    tab.type(box, "o")
    everything = tab.texts(css("[role=option]"))
    for title in crowded_titles() {
      // It's typed with other capitals and spaces, and with each accent as a separate character.
      tab.type(box, " {title}".replace("é", "e\u{301}").replace(" ", "  ").upper_ascii())
      whole = "{title} (3:00)"
      found = everything.filter(offer => offer.replace("é", "e").contains(title.replace("é", "e")))
      expect tab.texts(css("[role=option]")) == [whole] + found.filter(offer => offer != whole)
    }
  })
}

test "songs are sorted and found whatever spaces or invisible characters either side has" {
  set_time_limit(2m)
  play(() => {
    show = the_cellar()
    (saved, shown, sought) = each(
      ("Blue Sky", "Blue Sky", "blue  sky"),
      ("Blue  Sky", "Blue Sky", "blue sky"),
      ("Blue\u{a0} Sky", "Blue Sky", "blue   sky"),
      ("Blue S\u{200b}ky", "Blue S\u{200b}ky", "blue sky"),
      ("Blue Sky", "Blue Sky", "blue s\u{2060}k\u{ad}y"),
    )
    for (title, length) in [
      ("A Blue Sky", "1:00"),
      ("Blue Moon", "1:01"),
      (saved, "1:02"),
      ("Blue Tide", "1:03"),
    ] {
      _ = show.band.add_song(title, length)
    }

    (table, lengths) = (show.band.open(show.band.ann, "songs"), css("td:nth-child(2)"))
    table.type("Search songs", "blue")
    expect table.texts(lengths) == ["1:00", "1:01", "1:02", "1:03"]
    table.click("Song")
    expect table.texts(lengths) == ["1:00", "1:01", "1:02", "1:03"]
    table.type("Search songs", sought)
    expect table.texts(lengths) == ["1:00", "1:02"]
    expect table.texts(css(".titled strong")) == ["A Blue Sky", shown]
    expect table.value("Search songs") == sought

    tab = show.open(show.band.ann)
    add_on_page(tab, sought)
    expect show.set_list().entries.last()?.length.seconds == 62
    swap_on_page(tab, "Anchor", sought)
    expect show.set_list().entries.first()?.length.seconds == 62
  })
}
