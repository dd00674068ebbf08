import icons { Icon }
import widgets/menus
import ../rules/examples { Example }
import ../state/editor

pub view TopBar() {
  <header class="top-bar">
    <h1><Icon name={icons.droplets}/>"Water Flood Timeline"</h1>
    <button
      class="ghost icon"
      aria-label="Undo"
      data-tip="Undo"
      disabled={not editor.can_undo}
      on.click={editor.undo_step()}
    >
      <Icon name={icons.undo_2}/>
    </button>
    <button
      class="ghost icon"
      aria-label="Redo"
      data-tip="Redo"
      disabled={not editor.can_redo}
      on.click={editor.redo_step()}
    >
      <Icon name={icons.redo_2}/>
    </button>
    <menus.Menu class="ghost">
      view label() { "Examples" <Icon name={icons.chevron_down}/> }
      for example in Example.all {
        <menus.MenuItem aria-label={example.title} on.click={editor.replace_with(example.plan())}>
          <span class="example">{example.title}<small>{example.summary}</small></span>
        </menus.MenuItem>
      }
    </menus.Menu>
  </header>
}
