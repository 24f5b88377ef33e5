// Where a band's invitation link leads. A visitor signs in or creates an account first.
import icons { Icon }
import router
import ../../share/direction { isolated }
import ../../src/players
import ./layout { Shell }

view JoinScreen(band_id: Text, code: Text) at "/join/{band_id}/{code}" in Shell {
  live welcome = await Server.players.welcome(band_id, code)

  <title>"Join {isolated(@welcome.band_name)}"</title>
  <div class="empty">
    <Icon name={icons.guitar}/>
    <h1>{isolated(@welcome.band_name)}</h1>
    if @welcome.has_joined {
      <p>"You're in this band."</p>
      <a class="button primary" href="/bands/{band_id}">"Go to the band"</a>
    } else {
      <p>"{isolated(@welcome.leader_name)} has invited you to play."</p>
      <button
        class="primary"
        on.click={
          await Server.players.join(band_id, code)
          router.push("/bands/{band_id}/parts")
        }
      >
        "Join the band"
      </button>
    }
  </div>
}
