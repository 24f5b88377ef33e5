// Wherever titles or names are compared, a run of spaces counts as one.
import server/scenarios
import ./main { play }
import ./sample_show { the_cellar }
import ./setups

with scenarios

test "a stray space doesn't make a second song or setup" {
  play(() => {
    band = the_cellar().band
    _ = band.add_song("Blue Moon")
    expect band.add_song("Blue  Moon") fails e
      and e.message == "The band already has a song called Blue Moon."
    _ = band.add_song("BlueMoon")
    expect band.bo.send(Server.setups.add(band.id, "Drop  D", 35)) fails e
      and e.message == "You already have one called Drop D."
  })
}
