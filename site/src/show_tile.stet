// A show in a list of them, with its silences in miniature.
import locale
import ../../share/clock { as_clock }
import ../../src/overviews { ListedShow }

pub view ShowTile(show: ListedShow, names_band: Bool = false) {
  live silence = show.stretches.sum(stretch => stretch.pause)
  live running_time = show.stretches.sum(stretch => stretch.pause + stretch.seconds)

  <li class="card tile">
    if names_band { <small class="primary">{show.band_name}</small> }
    <h3><a href="/bands/{show.band_id}/shows/{show.id}">{show.details.name}</a></h3>
    <p class="muted">{locale.date(show.details.date, :full)}</p>
    <div class="strip" aria-hidden="true">
      for at, stretch in show.stretches key at {
        if stretch.pause > 0 { <i class="hush" style.flex-grow="{stretch.pause}"></i> }
        <i style.flex-grow="{stretch.seconds}"></i>
      }
    </div>
    <p class="row figures">
      <span>"{show.stretches.size.with_noun("song", "songs")} · {as_clock(@running_time)}"</span>
      if @silence > 0 { <b class="silence">"{as_clock(@silence)} of silence"</b> }
      if show.lacks_parts { <span class="badge warning">"Parts missing"</span> }
    </p>
  </li>
}
