// The menu of songs that have been replaced.
import icons { Icon }
import locale
import widgets/menus
import ../rules/song_code
import ../saving
import ../studio

pub view EarlierSongs() {
  <menus.Menu>
    view label() { <Icon name={icons.history}/>"Earlier songs" }
    if saving.earlier_songs.is_empty() {
      // As an item, this takes the focus, and so is read out.
      <menus.MenuItem on.click={} on.keydown.space={event.stop_propagation()}>
        <span class="purpose">
          "Nothing here yet. When a groove, Clear or a link replaces your song, it's kept here."
        </span>
      </menus.MenuItem>
    }
    for entry in saving.earlier_songs {
      song = song_code.parse(entry.code) else continue
      hits = song.pattern.hits.size.with_noun("hit", "hits")
      <menus.MenuItem
        class="earlier-song"
        on.click={studio.bring_back(song)}
        on.keydown.space={event.stop_propagation()}
      >
        <span class="lines">
          <b>"{song.tempo} bpm, {song.pattern.meter.label}, {hits}"</b>
          <small class="muted">{locale.date_time(entry.listed_at)}</small>
        </span>
      </menus.MenuItem>
    }
  </menus.Menu>
}
