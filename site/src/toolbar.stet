import icons { Icon }
import ./workbench

pub view Toolbar() {
  <div class="row toolbar">
    <button
      class="small ghost icon"
      aria-label="Undo"
      data-tip="Undo"
      disabled={not workbench.can_undo}
      on.click={workbench.undo_change()}
    >
      <Icon name={icons.undo_2}/>
    </button>
    <button
      class="small ghost icon"
      aria-label="Redo"
      data-tip="Redo"
      disabled={not workbench.can_redo}
      on.click={workbench.redo_change()}
    >
      <Icon name={icons.redo_2}/>
    </button>
  </div>
}
