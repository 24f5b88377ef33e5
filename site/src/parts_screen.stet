// Where a player says what they play on each song, and how long their changes take.
import widgets/menus
import ../../share/direction { isolated }
import ../../src/parts { OwnPart, Part }
import ../../src/setups { ListedSetup }
import ./badges { hue }
import ./band_layout { BandLayout }
import ./setup_list { SetupList }

view PartsScreen(band_id: Text) at "/bands/{band_id}/parts" in BandLayout {
  live own = await Server.setups.mine(band_id)
  live my_parts = await Server.parts.mine(band_id)
  live missing = @my_parts.filter(row => row.part is none).map(row => row.song_id)

  <title>"My parts"</title>
  <hgroup>
    <h1>"My parts"</h1>
    <p>"Pick what you play on each song. Only you can change these."</p>
  </hgroup>
  <div class="with-side">
    <div class="stack">
      if @own.is_empty() {
        <p class="alert">
          "Start by adding your instruments and tunings. Then pick one for each song."
        </p>
      }
      if @my_parts.is_empty() {
        <p class="empty">"The songs will be here once the bandleader has added them."</p>
      }
      if not @missing.is_empty() {
        <FillIn band_id={band_id} own={@own} missing={@missing}/>
      }
      <ul class="list parts">
        for row in @my_parts { <PartRow band_id={band_id} row={row} own={@own}/> }
      </ul>
    </div>
    <aside class.comes-first={@own.is_empty()}><SetupList band_id={band_id} own={@own}/></aside>
  </div>
}

// `missing` has the ids of the songs that are still to enter.
view FillIn(band_id: Str, own: List<ListedSetup>, missing: List<Text>) {
  <div class="row">
    <span class="status warning">"{missing.size.with_noun("song", "songs")} still to enter"</span>
    <menus.Menu class="small end">
      view label() { "Fill in the rest…" }
      for setup in own {
        <menus.MenuItem on.click={Server.parts.fill_in(band_id, missing, :plays(setup.id))}>
          "With {isolated(setup.details.name)}"
        </menus.MenuItem>
      }
      <menus.MenuItem on.click={Server.parts.fill_in(band_id, missing, :sits_out)}>
        "Sit them out"
      </menus.MenuItem>
    </menus.Menu>
  </div>
}

view PartRow(band_id: Str, row: OwnPart, own: List<ListedSetup>) {
  // A choice shows at once, and goes back if it can't be saved.
  live chosen: Part? = if Server.parts.set.pending_for(row.song_id) is some(sent) {
    sent.part
  } else {
    row.part
  }

  <li class.missing={@chosen is none}>
    <div class="titled">
      <strong>{isolated(row.song.title)}</strong><small>{isolated(row.song.note)}</small>
    </div>
    <div class="choices" role="group" aria-label={row.song.title}>
      for number, setup in own {
        is_chosen = @chosen == some(Part.plays(setup.id))
        <button
          class="plain hue-{hue(number)}"
          aria-label="{setup.details.name} on {row.song.title}"
          aria-pressed={is_chosen}
          on.click={Server.parts.set(row.song_id, band_id, :plays(setup.id))}
        >
          {isolated(setup.details.name)}
        </button>
      }
      <button
        class="plain"
        aria-label="Sit out {row.song.title}"
        aria-pressed={@chosen is some(:sits_out)}
        on.click={Server.parts.set(row.song_id, band_id, :sits_out)}
      >
        "Sit out"
      </button>
    </div>
  </li>
}
