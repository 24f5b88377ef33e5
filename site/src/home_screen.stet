// The first screen has a person's bands and their coming shows, and a form to start another band.
import icons { Icon }
import router
import ../../share/direction { isolated }
import ../../src/bands { ListedBand }
import ./layout { Shell }
import ./show_tile { ShowTile }
import ./today { reader_today }
import ../../src/overviews

view HomeScreen() at "/" in Shell {
  live my_bands = await Server.bands.mine()
  live today = reader_today()
  live coming_up = Server.overviews.coming_up(@today.date)

  <title>"Your bands"</title>
  <h1>"Your bands"</h1>
  if @my_bands.is_empty() {
    <div class="empty">
      <Icon name={icons.guitar}/>
      <h2>"You aren't in a band yet"</h2>
      <p>"To join one, ask its leader for the invitation link. Or start your own below."</p>
    </div>
  } else {
    <ul class="tiles">
      for band in @my_bands { <BandTile band={band}/> }
    </ul>
  }
  if @coming_up is some(shows) and not shows.is_empty() {
    <section>
      <h2>"Coming up"</h2>
      <ul class="tiles">
        for show in shows { <ShowTile show={show} names_band={true}/> }
      </ul>
    </section>
  }
  <section>
    <h2>"Start a band"</h2>
    <form
      class="row short-form"
      on.submit={
        id = await Server.bands.start(form)
        router.push("/bands/{id}")
      }
    >
      <div><input name="name" aria-label="Band name" placeholder="Band name" required/></div>
      <button class="primary">"Start the band"</button>
    </form>
  </section>
}

view BandTile(band: ListedBand) {
  <li class="card tile">
    <h2><a href="/bands/{band.id}">{isolated(band.name)}</a></h2>
    <p class="row muted">
      {band.player_count.with_noun("player", "players")}
      if band.is_leader { <span class="badge primary">"You lead"</span> }
    </p>
  </li>
}
