// One show and its set list.
import calls
import icons { Icon }
import locale
import router
import widgets/menus
import ../../share/direction { isolated }
import ../../src/bands
import ../../src/set_lists
import ../../src/shows { ShowDetails }
import ./add_song_box { AddSongBox }
import ./band_layout { BandLayout }
import ./editable_order { EditableOrder }
import ./fixed_order { FixedOrder }
import ./layout { confirm_loss }
import ./sets { Sets }
import ./show_forms { NewShowDialog, ShowEditor }
import ./show_summary { MissingParts, Totals, WhoWeWaitFor }
import ./suggestion_card { SuggestionCard }
import ./timeline { Timeline }
import ./undo_button { UndoButton }
import ../../src/songs
import ../../src/suggestions

view ShowScreen(band_id: Text, show_id: Text) at "/bands/{band_id}/shows/{show_id}" in BandLayout {
  live band = await Server.bands.one(band_id)
  live details = await Server.shows.one(band_id, show_id)
  live list = await Server.set_lists.of_show(band_id, show_id)
  live advice = await Server.suggestions.for_show(band_id, show_id)
  live repertoire = await Server.songs.list(band_id)
  live song_count = Sets(@list.entries).song_count()

  <title>{isolated(@details.name)}</title>
  <header>
    <hgroup>
      <h1>{isolated(@details.name)}</h1>
      <p>{locale.date(@details.date, :full)}</p>
    </hgroup>
    <div class="row">
      if @list.players.first_where(player => player.is_me) is some(me) {
        <a class="button" href="/bands/{band_id}/shows/{show_id}/sheets/{me.id}">
          <Icon name={icons.file_music}/>"My sheet"
        </a>
      }
      if @band.is_leader {
        <ShowMenu band_id={band_id} show_id={show_id} details={@details}/>
      }
    </div>
  </header>
  <MissingParts band_id={band_id} players={@list.players}/>
  <Totals list={@list} slot_minutes={@details.slot_minutes}/>
  <Timeline list={@list}/>
  <div class="with-side">
    <div class="stack">
      if @song_count > 1 {
        <SuggestionCard
          band_id={band_id}
          show_id={show_id}
          advice={@advice}
          list={@list}
          is_leader={@band.is_leader}
        />
      }
      if @band.is_leader {
        <div class="order-toolbar">
          <AddSongBox
            band_id={band_id}
            show_id={show_id}
            list={@list}
            kept={@advice.kept}
            repertoire={@repertoire}
          />
          <UndoButton band_id={band_id} show_id={show_id} list={@list}/>
        </div>
      }
      if @song_count == 0 {
        <div class="empty">
          <Icon name={icons.list_music}/>
          <p>"This set list has no songs yet."</p>
          if @band.is_leader and @repertoire.is_empty() {
            <a class="button primary" href="/bands/{band_id}/songs">"Add the band's songs"</a>
          }
        </div>
      }
      if not @list.entries.is_empty() {
        if @band.is_leader {
          <EditableOrder band_id={band_id} show_id={show_id} list={@list} repertoire={@repertoire}/>
        } else {
          <FixedOrder list={@list}/>
        }
      }
    </div>
    <aside class="stack"><WhoWeWaitFor band_id={band_id} show_id={show_id} list={@list}/></aside>
  </div>
}

view ShowMenu(band_id: Str, show_id: Str, details: ShowDetails) {
  live decision = calls.deciding_on(details)
  var is_editing = false
  var is_copying = false

  action delete() {
    skip if running

    if await confirm_loss(
      "Delete {isolated(details.name)}?",
      "The songs and parts will stay.",
      "Delete",
    ) {
      await Server.shows.delete(band_id, show_id, @decision.seen)
      router.push("/bands/{band_id}")
    }
  }

  <menus.Menu class="icon" aria-label="More for this show">
    view label() { <Icon name={icons.ellipsis}/> }
    <menus.MenuItem on.click={@is_editing = true}>"Edit details"</menus.MenuItem>
    <menus.MenuItem on.click={@is_copying = true}>"Copy to a new show"</menus.MenuItem>
    <menus.MenuItem on.click={delete()}>"Delete show"</menus.MenuItem>
  </menus.Menu>
  if @is_copying {
    <NewShowDialog band_id={band_id} copy_of={Text(show_id)} on.close={@is_copying = false}/>
  }
  if @is_editing {
    <ShowEditor
      band_id={band_id}
      show_id={show_id}
      details={details}
      on.close={@is_editing = false}
    />
  }
}
