// The title, and the buttons that act on the whole song.
import browser
import icons { Icon }
import widgets/menus
import widgets/toasts
import ../rules/grooves { Groove }
import ../saving
import ../studio
import ./earlier_songs { EarlierSongs }

action copy_link() {
  skip if running

  page_address = window.location.origin + window.location.pathname
  if await Clipboard.write(page_address + saving.link_query(studio.current)) {
    toasts.show("Link copied. Send it to your drummer.", kind: :success)
  } else {
    toasts.show("This browser wouldn't copy the link.", kind: :error)
  }
}

pub view Masthead() {
  <header class="masthead">
    <h1>"Drum Grid " <span>"With Limbs"</span></h1>
    <p>"Write a beat, and see whether two hands and two feet can play it."</p>
    <div class="cluster">
      <button
        type="button"
        class="ghost icon"
        aria-label="Undo"
        data-tip="Undo"
        disabled={not studio.can_undo}
        on.click={studio.undo_change()}
      >
        <Icon name={icons.undo_2}/>
      </button>
      <button
        type="button"
        class="ghost icon"
        aria-label="Redo"
        data-tip="Redo"
        disabled={not studio.can_redo}
        on.click={studio.redo_change()}
      >
        <Icon name={icons.redo_2}/>
      </button>
      <menus.Menu>
        view label() { <Icon name={icons.list_music}/>"Grooves" }
        for groove in Groove.all {
          <menus.MenuItem
            on.click={studio.load(groove)}
            on.keydown.space={event.stop_propagation()}
          >
            {groove.label}
          </menus.MenuItem>
        }
      </menus.Menu>
      <EarlierSongs/>
      <button type="button" on.click={copy_link()}><Icon name={icons.link}/>"Copy link"</button>
    </div>
  </header>
}
