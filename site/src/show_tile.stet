// A show in a list of them, with its silences and breaks in miniature.
import locale
import ../../share/clock { as_clock }
import ../../share/direction { isolated }
import ../../src/overviews { ListedShow }
import ./scale { drawn_break }
import ./slot { against_slot }

pub view ShowTile(show: ListedShow, names_band: Bool = false) {
  live silence = show.stretches.sum(stretch => stretch.pause)
  live running_time = show.stretches.sum(stretch => stretch.pause + stretch.seconds)
  live break_time =
    show.stretches.sum(stretch => if stretch.is_break { stretch.seconds } else { 0 })
  live song_count = show.stretches.count(stretch => not stretch.is_break)

  <li class="card tile">
    if names_band { <small class="primary">{isolated(show.band_name)}</small> }
    <h3><a href="/bands/{show.band_id}/shows/{show.id}">{isolated(show.details.name)}</a></h3>
    <p class="muted">{locale.date(show.details.date, :full)}</p>
    <div class="strip" aria-hidden="true">
      for at, stretch in show.stretches key at {
        if stretch.pause > 0 { <i class="hush" style.flex-grow="{stretch.pause}"></i> }
        if stretch.is_break {
          <i
            class="rest"
            style.flex-grow="{drawn_break(stretch.seconds, @running_time - @break_time, @song_count)}"
          ></i>
        } else {
          <i style.flex-grow="{stretch.seconds}"></i>
        }
      }
    </div>
    <p class="row figures">
      <span>"{@song_count.with_noun("song", "songs")} · {as_clock(@running_time)}"</span>
      if @silence > 0 { <b class="silence">"{as_clock(@silence)} of silence"</b> }
      if @break_time > 0 { <span>"{as_clock(@break_time)} of breaks"</span> }
      if show.details.slot_minutes is some(minutes) {
        fit = against_slot(@running_time, minutes)
        <span class.danger={fit.is_over}>{fit.text}</span>
      }
      if show.lacks_parts { <span class="badge warning">"Parts missing"</span> }
    </p>
  </li>
}
