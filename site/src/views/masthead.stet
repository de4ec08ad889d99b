// The title, and the buttons that act on the whole song.
import icons { Icon }
import widgets/menus
import ../rules/grooves { Groove }
import ../studio

pub view Masthead() {
  <header class="masthead">
    <h1>"Drum Grid " <span>"With Limbs"</span></h1>
    <p>"Write a beat, and see whether two hands and two feet can play it."</p>
    <div class="cluster">
      <button
        type="button"
        class="ghost icon"
        aria-label="Undo"
        data-tip="Undo"
        disabled={not studio.can_undo}
        on.click={studio.undo_change()}
      >
        <Icon name={icons.undo_2}/>
      </button>
      <button
        type="button"
        class="ghost icon"
        aria-label="Redo"
        data-tip="Redo"
        disabled={not studio.can_redo}
        on.click={studio.redo_change()}
      >
        <Icon name={icons.redo_2}/>
      </button>
      <menus.Menu>
        view label() { <Icon name={icons.list_music}/>"Grooves" }
        for groove in Groove.all {
          <menus.MenuItem on.click={studio.load(groove)}>{groove.label}</menus.MenuItem>
        }
      </menus.Menu>
    </div>
  </header>
}
