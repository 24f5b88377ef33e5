// What the screens make of breaks. sample_show.tests shows how the pauses were worked out.
import calls { Seen }
import test_tabs { BrowserTab, css }
import server/scenarios { becomes_true, wait }
import ./main { play }
import ./orders { add_break, move_down, shown_initials }
import ./sample_show { the_cellar, with_interval }
import ./songs

with scenarios, test_tabs

fn headings(tab: BrowserTab) -> List<Text> { tab.texts(css(".set-heading")) }

fn edit_break(tab: BrowserTab, name: Str, field: Str, typed: Str) {
  tab.click("Edit {name}")
  tab.type(field, typed)
  tab.click("Save")
}

test "the leader adds a break, and a player sees the two sets appear" {
  play(() => {
    show = the_cellar()
    (ann, bo) = (show.open(show.band.ann), show.open(show.band.bo))
    expect headings(ann) == [] and headings(bo) == []
    add_break(ann, "Bramble", "10:00")
    expect becomes_true(5s, () => shown_initials(bo) == "ABICDE")
    for tab in [copy ann, copy bo] {
      expect tab.texts(css(".break strong, .break .length")) == ["Interval", "10:00"]
      expect tab.texts(css(".position")) == ["1", "2", "3", "4", "5"]
      expect tab.texts(css(".sitting-out")) == ["Without Cy", "Without Ann"]
      expect tab.texts(css(".gap .pause"))[..2] == ["0:40 silence, waiting for Bo", "Straight in"]
      expect headings(tab) == [
        "Set 1 2 songs · 0:40 of silence · lasts 4:30",
        "Set 2 3 songs · 0:48 of silence · lasts 10:38",
      ]
    }

    for control in [
      "Add a break after Dusk",
      "Edit Interval",
      "Move Interval",
      "Take Interval off the list",
    ] {
      expect ann.is_visible(control) and not bo.is_visible(control)
    }
  })
}

test "a short break leaves a silence, and a second beside it leaves an empty set" {
  play(() => {
    show = with_interval()
    tab = show.open(show.band.ann)
    edit_break(tab, "Interval", "Length (m:ss)", "0:15")
    expect tab.texts(css(".gap .pause"))[1] == "0:15 silence, waiting for Cy"
    expect headings(tab)[1] == "Set 2 3 songs · 1:03 of silence · lasts 10:53"
    tab.click(css(".running-order > :nth-child(4) summary"))
    expect tab.texts(css("[open] .takes")) == [
      "120 s, with 15 s left after sitting out and the break",
      "20 s, with 5 s left after the break",
      "10 s, done during the break",
    ]

    add_break(tab, "Bramble", "0:10")
    expect tab.texts(css(".break .length")) == ["0:10", "0:15"]
    expect tab.texts(css(".gap .pause"))[1] == "0:05 silence, waiting for Cy"
    expect headings(tab)[1..] == [
      "Set 2 0 songs · 0:00 of silence · lasts 0:00",
      "Set 3 3 songs · 0:53 of silence · lasts 10:43",
    ]
  })
}

test "a break is renamed and removed, and Undo brings it back as it last was" {
  play(() => {
    show = with_interval()
    tab = show.open(show.band.ann)
    edit_break(tab, "Interval", "Name", "Raffle")
    tab.click("Take Raffle off the list")
    expect headings(tab) == []
      and tab.texts(css(".stats dt + dd")) == ["1:58", "0:40", "13:40", "15:38"]
    tab.click("Undo")
    expect shown_initials(tab) == "ABRCDE"
    expect tab.texts(css(".break strong, .break .length")) == ["Raffle", "10:00"]
  })
}

test "a song or a break that's dragged shows at once in its new set, and can be undone" {
  play(() => {
    show = with_interval()
    tab = show.open(show.band.ann)
    tab.set_network(:late_request(5s))
    (title, initials, first_set) =
      each(("Interval", "ABCIDE", "3 songs"), ("Bramble", "AIBCDE", "1 song"))
    move_down(tab, title)
    expect shown_initials(tab) == initials and headings(tab)[0].contains(first_set)
    expect tab.texts(css(".position")) == ["1", "2", "3", "4", "5"]
    wait(20s)
    expect show.initials() == initials
    tab.click("Undo")
    wait(20s)
    expect shown_initials(tab) == "ABICDE"
  })
}

test "a break stays when the songs around it are deleted" {
  play(() => {
    show = with_interval()
    for title in ["Anchor", "Bramble", "Cinder", "Dusk", "Ember"] {
      show.band.ann.send(Server.songs.delete(show.band.id, Seen.of(show.band.song(title))))
    }

    tab = show.open(if each(true, false) { show.band.ann } else { show.band.bo })
    expect tab.is_visible("This set list has no songs yet.") and shown_initials(tab) == "I"
    expect headings(tab).size == 2 and tab.texts(css(".stats dt + dd")).last() == "10:00"
  })
}

test "a break needs a name of up to 30 characters, and a length from 0:01 to 59:59" {
  set_time_limit(2m)
  play(() => {
    show = the_cellar()
    tab = show.open(show.band.ann)
    tab.click("Add a break after Bramble")
    for (name, length) in [
      (Text("Tea"), "0:00"),
      ("Tea", "60:00"),
      (" ", "1:00"),
      ("É".repeat(31), "1:00"),
    ] {
      tab.type("Name", name)
      tab.type("Length (m:ss)", length)
      tab.click("Add break")
      expect tab.count(css("[aria-invalid=true]")) == 1 and show.initials() == "ABCDE"
    }

    tab.type("Name", "É".repeat(30))
    tab.type("Length (m:ss)", each("0:01", "59:59"))
    tab.click("Add break")
    expect tab.texts(css(".break strong")) == ["É".repeat(30)]
  })
}
