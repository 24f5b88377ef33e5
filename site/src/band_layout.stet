// Goes around a band's screens, with its name and the links between them.
import icons { Icon }
import router
import ../../share/direction { isolated }
import ../../src/bands
import ./layout { Shell }
import ../../src/parts

pub view BandLayout(band_id: Text, children: view()) at "/bands/{band_id}" in Shell {
  live band = await Server.bands.one(band_id)
  live missing = await Server.parts.missing_count(band_id)
  live section = router.segments().get(2) else "shows"

  <div class="band-bar">
    <strong>{isolated(@band.name)}</strong>
    <nav aria-label="Band">
      <a href="/bands/{band_id}" aria-current={if @section == "shows" { "page" }}>
        <Icon name={icons.list_music}/>
        "Shows"
      </a>
      <a href="/bands/{band_id}/songs" aria-current={if @section == "songs" { "page" }}>
        <Icon name={icons.music}/>
        "Songs"
      </a>
      <a href="/bands/{band_id}/parts" aria-current={if @section == "parts" { "page" }}>
        <Icon name={icons.guitar}/>
        "My parts"
        if @missing > 0 {
          <span class="badge warning" title="Songs still to enter">"{@missing}"</span>
        }
      </a>
      <a href="/bands/{band_id}/players" aria-current={if @section == "players" { "page" }}>
        <Icon name={icons.users}/>
        "Players"
      </a>
    </nav>
  </div>
  children()
}
