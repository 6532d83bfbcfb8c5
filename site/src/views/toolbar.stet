import icons { Icon }
import ../garage

pub view Toolbar() {
  <div class="row toolbar">
    <button
      class="ghost icon"
      aria-label="Undo"
      data-tip="Undo"
      disabled={not garage.can_undo}
      on.click={garage.undo()}
    >
      <Icon name={icons.undo_2}/>
    </button>
    <button
      class="ghost icon"
      aria-label="Redo"
      data-tip="Redo"
      disabled={not garage.can_redo}
      on.click={garage.redo()}
    >
      <Icon name={icons.redo_2}/>
    </button>
  </div>
}
