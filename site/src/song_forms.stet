// The forms that add a song and edit one.
import editing { Draft }
import ../../src/songs { ListedSong, SongDetails }
import ./form_dialog { FormDialog }
import ./layout { Field }

pub view NewSongForm(band_id: Str) {
  var draft = Draft<SongDetails>.blank()

  <form
    class="card field-row"
    edits={edit @draft}
    key={band_id}
    on.submit={
      _ = await Server.songs.add(band_id, form)
      form.reset()
      Window.focus("new-title")
    }
  >
    <SongFields song={edit @draft} title_id="new-title"/>
    <button class="primary">"Add song"</button>
  </form>
}

pub view SongEditor(band_id: Str, song: ListedSong, on.close) {
  var draft = Draft.of(song.details)

  <FormDialog
    label="Edit song"
    edits={edit @draft}
    key={song.id}
    on.submit={
      await Server.songs.update(band_id, song.id, form)
      on.close()
    }
    on.close={on.close()}
  >
    <SongFields song={edit @draft} title_id="edited-title"/>
  </FormDialog>
}

view SongFields(edit song: Draft<SongDetails>, title_id: HtmlName) {
  <Field label="Title" id={title_id} value={edit @song.title} required autocomplete="off"/>
  <Field
    label="Length (m:ss)"
    value={edit @song.length}
    placeholder="3:45"
    required
    autocomplete="off"
  />
  <Field
    label="Note"
    value={edit @song.note}
    placeholder="Key, tempo, who counts in"
    autocomplete="off"
  />
}
