// A band's shows, with those that are still to come first.
import icons { Icon }
import ../../src/bands
import ../../src/overviews
import ./band_layout { BandLayout }
import ./first_steps { FirstSteps }
import ./show_forms { NewShowDialog }
import ./show_tile { ShowTile }
import ./today { reader_today }

view ShowsScreen(band_id: Text) at "/bands/{band_id}" in BandLayout {
  live band = await Server.bands.one(band_id)
  live all_shows = await Server.overviews.of_shows(band_id)
  var is_adding = false

  // A show is still to come for the whole of its day.
  live today = reader_today()
  live past_count = @all_shows.count(show => show.details.date < @today.date)

  <title>"Shows"</title>
  <header>
    <h1>"Shows"</h1>
    if @band.is_leader {
      <button class="primary" on.click={@is_adding = true}>
        <Icon name={icons.plus}/>"New show"
      </button>
    }
  </header>
  if @band.is_leader and @all_shows.is_empty() { <FirstSteps band={@band}/> }
  if @past_count == @all_shows.size {
    <div class="empty">
      <Icon name={icons.mic_vocal}/>
      <p>"No shows are coming up."</p>
    </div>
  }
  <ul class="tiles upcoming">
    for show in @all_shows[@past_count..] { <ShowTile show={show}/> }
  </ul>
  if @past_count > 0 {
    <section>
      <h2>"Past shows"</h2>
      <ul class="tiles past">
        for show in @all_shows[..@past_count].reversed() {
          <ShowTile show={show}/>
        }
      </ul>
    </section>
  }
  if @is_adding {
    <NewShowDialog band_id={band_id} on.close={@is_adding = false}/>
  }
}
