// What a band's lists of songs and shows say about each one.
import time
import server/backend { User }
import ./access { Viewer }
import ./lineup
import ./player_names
import ./set_lists { ShownPart }
import ./shows { ShowDetails }
import ./state { Show, State }
import ./timing

// `parts` goes by song id.
pub data PlayerParts { key id: Text, name: Text, parts: Map<Text, ShownPart> }

export query of_parts(user: User, db: State, band_id: Text) -> List<PlayerParts> {
  claim if succeeds {
    db.bands.row(band_id)?.player_ids == result.map(player => player.id)
  }

  claim if succeeds {
    player_names.are_right(result.map(player => player.name), db, band_id)
  }

  band = load_whole_band(db, access.as_player(db, user, band_id))
  var everyone = List<PlayerParts>()
  for who, member in band.members {
    var parts = Map<Text, ShownPart>()
    for id, song in band.songs {
      parts[id] = set_lists.shown_part(member, band.players[who].part(song))
    }

    everyone.push(PlayerParts { id: member.id, name: member.name, parts })
  }

  prove everyone.map(player => player.name) == band.members.map(member => member.name)
  everyone
}

// The length of a song or a break, and the pause before it.
pub data Stretch { pause: Int, seconds: Int, is_break: Bool }

pub data ListedShow {
  key id: Text,
  band_id: Text,
  band_name: Text,
  details: ShowDetails,
  stretches: List<Stretch>,
  lacks_parts: Bool,
}

// Gives the earliest show first.
export query of_shows(user: User, db: State, band_id: Text) -> List<ListedShow> {
  viewer = access.as_player(db, user, band_id)
  listed_shows(db, viewer, access.shows_by_date(db, viewer))
}

// The shows that are still to come in all of the user's bands. The page says which day it is there.
export query coming_up(user: User, db: State, today: time.Date) -> List<ListedShow> {
  var found = List<ListedShow>()
  for (band_id, _) in access.bands_of(db, user) {
    viewer = access.as_player(db, user, band_id)
    upcoming = access.shows_by_date(db, viewer).filter(((_, show)) => show.date >= today)
    found.append(listed_shows(db, viewer, upcoming))
  }

  found.sorted_by(show => show.details.date)
}

fn listed_shows(db: State, viewer: Viewer, wanted: [(Text, Show)]) -> List<ListedShow> {
  band = load_whole_band(db, viewer)
  wanted.map(((id, show)) => {
    order = band.in_order(access.order(db, viewer, id))
    times = timing.schedule(band.players, order)
    ListedShow {
      id,
      band_id: viewer.band_id,
      band_name: viewer.band.name,
      details: ShowDetails(show),
      stretches: List.filled_by(order.size, at => Stretch {
        pause: times[at].pause,
        seconds: order[at].seconds,
        is_break: order[at].is_break(),
      }),
      lacks_parts: band.players.any(player => order.any(row => player.part(row) is :not_entered)),
    }
  })
}

fn load_whole_band(db: State, viewer: Viewer) -> lineup.Lineup {
  lineup.load(db, viewer, access.song_ids(db, viewer))
}
