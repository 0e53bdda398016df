import icons { Icon }
import widgets/menus
import ../state/examples { Example }
import ../state/sharing
import ../state/workbench

pub view Toolbar() {
  <div class="row toolbar">
    <button
      class="small ghost icon"
      aria-label="Undo"
      data-tip="Undo"
      disabled={not workbench.can_undo}
      on.click={workbench.undo_change()}
    >
      <Icon name={icons.undo_2}/>
    </button>
    <button
      class="small ghost icon"
      aria-label="Redo"
      data-tip="Redo"
      disabled={not workbench.can_redo}
      on.click={workbench.redo_change()}
    >
      <Icon name={icons.redo_2}/>
    </button>
    <ShareMenu/>
    <ExampleMenu/>
  </div>
}

view ExampleMenu() {
  <menus.Menu class="small">
    view label() { "Examples" <Icon name={icons.chevron_down}/> }
    for example in Example.all {
      <menus.MenuItem aria-label={example.title} on.click={workbench.use_setup(example.setup())}>
        <span class="two-lines">{example.title}<small>{example.note}</small></span>
      </menus.MenuItem>
    }
  </menus.Menu>
}

view ShareMenu() {
  <menus.Menu class="small ghost">
    view label() { <Icon name={icons.share_2}/>"Share" }
    <menus.MenuItem on.click={sharing.copy_link()}>"Copy a link"</menus.MenuItem>
    <menus.MenuItem on.click={sharing.copy_wording()}>
      "Copy both definitions as text"
    </menus.MenuItem>
  </menus.Menu>
}
