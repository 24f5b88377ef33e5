// Where a player says what they play on each song, and how long their changes take.
import ../../src/setups
import ./band_layout { BandLayout }
import ./setup_list { SetupList }

view PartsScreen(band_id: Text) at "/bands/{band_id}/parts" in BandLayout {
  live own = await Server.setups.mine(band_id)

  <title>"My parts"</title>
  <h1>"My parts"</h1>
  <SetupList band_id={band_id} own={@own}/>
}
