// The band's songs. Everyone can read them, and the leader can change them.
import calls
import fields
import icons { Icon }
import extra/data_table
import ../../share/clock { as_clock }
import ../../share/direction { isolated, isolated_player }
import ../../share/names { plain, single_spaced }
import ../../src/bands
import ../../src/overviews { PlayerParts }
import ../../src/set_lists { ShownPart }
import ../../src/songs { ListedSong }
import ./badges { SetupBadge }
import ./band_layout { BandLayout }
import ./layout { confirm_loss }
import ./song_forms { NewSongForm, SongEditor }

// What the table sorts and searches.
data SongRow { title: Text, seconds: Int, note: Text, id: Text }

SongRow is fields.Fields

fn SongRow.new(song: ListedSong) -> SongRow {
  details = song.details
  (title, note) = (plain(details.title), plain(details.note))
  SongRow { title, seconds: details.length.seconds, note, id: song.id }
}

fn columns(players: [PlayerParts], is_leader: Bool) -> List<data_table.Column> {
  var all: List<data_table.Column> = [
    data_table.column("title", "Song", cell_class: "wrap", also_shows: ["note"]),
    data_table.column("seconds", "Length", searchable: false),
  ]
  for player in players {
    all.push(data_table.column(player.id, isolated_player(player.name), has_data: false))
  }

  if is_leader { all.push(data_table.actions_column("Actions", width: 96)) }
  all
}

view SongsScreen(band_id: Text) at "/bands/{band_id}/songs" in BandLayout {
  live band = await Server.bands.one(band_id)
  live repertoire = await Server.songs.list(band_id)
  live players = await Server.overviews.of_parts(band_id)
  live rows = @repertoire.map(song => SongRow(song))

  // The box keeps what was typed, and the table searches for its plain form.
  var query = data_table.Query {}
  live table = data_table.table(
    @rows,
    row => row.id,
    columns(@players, @band.is_leader),
    data_table.Query { ..@query, search: plain(@query.search) },
    on.query: @query = value,
  )

  <title>"Songs"</title>
  <header>
    <hgroup>
      <h1>"Songs"</h1>
      <p>"A song's length is time to change for whoever sits it out."</p>
    </hgroup>
    <div>
      <input
        type="search"
        aria-label="Search songs"
        placeholder="Search songs"
        value={@query.search}
        on.input={@query = @query.with_search(value)}
      />
    </div>
  </header>
  if @band.is_leader { <NewSongForm band_id={band_id}/> }
  <data_table.Table
    table={@table}
    label="Songs"
    empty="The band has no songs yet."
    class="pin-first"
  >
    view cell(row, field) {
      song = @repertoire.first_where(it => it.id == row.id) else return
      match field {
        "title" => <div class="titled">
          <strong>{isolated(single_spaced(song.details.title))}</strong>
          <small>{isolated(song.details.note)}</small>
        </div>
        "seconds" => "{as_clock(row.seconds)}"
        "actions" => <div class="row-buttons"><SongButtons band_id={band_id} song={song}/></div>
        else => <PartCell part={@players.first_where(it => it.id == field)?.parts.get(row.id)}/>
      }
    }
  </data_table.Table>
  <data_table.Footer table={@table}/>
}

view PartCell(part: ShownPart?) {
  match part {
    some(:plays(setup)) => <SetupBadge name={setup.name} number={setup.number}/>
    some(:sits_out) => <span class="muted">"Sits out"</span>
    else => <span class="warning">"Not entered"</span>
  }
}

view SongButtons(band_id: Str, song: ListedSong) {
  live title = song.details.title
  live decision = calls.deciding_on(song)
  var is_editing = false

  <button class="ghost icon small" aria-label="Edit {@title}" on.click={@is_editing = true}>
    <Icon name={icons.pencil}/>
  </button>
  <button
    class="ghost icon small"
    aria-label="Delete {@title}"
    on.click={
      detail = "It will come off every set list, and everyone's part in it will be deleted."
      if await confirm_loss("Delete {isolated(@title)}?", detail, "Delete") {
        await Server.songs.delete(band_id, @decision.seen)
      }
    }
  >
    <Icon name={icons.trash_2}/>
  </button>
  if @is_editing {
    <SongEditor band_id={band_id} song={song} on.close={@is_editing = false}/>
  }
}
