// The plan's name, and the commands for the plan as a whole.
import icons { Icon }
import ../state/arena

pub view TopBar() {
  <header class="top">
    <h1><Icon name={icons.volleyball}/>"Sightlines"</h1>
    <div class="commands">
      <button
        class="ghost icon"
        aria-label="Undo"
        data-tip="Undo"
        disabled={not arena.can_undo}
        on.click={arena.undo()}
      >
        <Icon name={icons.undo_2}/>
      </button>
      <button
        class="ghost icon"
        aria-label="Redo"
        data-tip="Redo"
        disabled={not arena.can_redo}
        on.click={arena.redo()}
      >
        <Icon name={icons.redo_2}/>
      </button>
    </div>
  </header>
}
