// The forms that add a song and edit one.
import editing { Draft }
import widgets/dialog
import ../../src/songs { ListedSong, SongDetails }
import ./layout { Field }
import ./quoting_notices { QuotingNotices }

pub view NewSongForm(band_id: Str) {
  var draft = Draft<SongDetails>.blank()

  <form
    class="card field-row"
    edits={edit @draft}
    key={band_id}
    on.submit={
      _ = await Server.songs.add(band_id, form)
      form.reset()
      Window.focus("new-title")
    }
  >
    <SongFields song={edit @draft} title_id="new-title"/>
    <button class="primary">"Add song"</button>
  </form>
}

pub view SongEditor(band_id: Str, song: ListedSong, on.close) {
  var draft = Draft.of(song.details)

  <dialog.Dialog aria-label="Edit song" on.close={on.close()}>
    <form
      edits={edit @draft}
      key={song.id}
      on.submit={
        await Server.songs.update(band_id, song.id, form)
        on.close()
      }
    >
      <h2>"Edit song"</h2>
      <SongFields song={edit @draft} title_id="edited-title"/>
      <QuotingNotices/>
      <footer>
        <button type="button" on.click={on.close()}>"Cancel"</button>
        <button class="primary">"Save"</button>
      </footer>
    </form>
  </dialog.Dialog>
}

view SongFields(edit song: Draft<SongDetails>, title_id: HtmlName) {
  <Field label="Title" id={title_id} value={edit @song.title} required autocomplete="off"/>
  <Field
    label="Length (m:ss)"
    value={edit @song.length}
    placeholder="3:45"
    required
    autocomplete="off"
  />
  <Field
    label="Note"
    value={edit @song.note}
    placeholder="Key, tempo, who counts in"
    autocomplete="off"
  />
}
