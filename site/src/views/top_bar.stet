import icons { Icon }
import uploads
import widgets/menus
import ../rules/examples { Example }
import ../state/commands
import ../state/editor
import ../state/plan_file

pub view TopBar() {
  <header class="top-bar">
    <h1><Icon name={icons.droplets}/>"Water Flood Timeline"</h1>
    <button
      class="ghost icon"
      aria-label="Undo"
      data-tip="Undo"
      disabled={not editor.can_undo}
      on.click={editor.undo_step()}
    >
      <Icon name={icons.undo_2}/>
    </button>
    <button
      class="ghost icon"
      aria-label="Redo"
      data-tip="Redo"
      disabled={not editor.can_redo}
      on.click={editor.redo_step()}
    >
      <Icon name={icons.redo_2}/>
    </button>
    <menus.Menu class="ghost">
      view label() { "Examples" <Icon name={icons.chevron_down}/> }
      for example in Example.all {
        <menus.MenuItem aria-label={example.title} on.click={editor.replace_with(example.plan())}>
          <span class="example">{example.title}<small>{example.summary}</small></span>
        </menus.MenuItem>
      }
    </menus.Menu>
    <uploads.FileButton
      class="ghost"
      aria-label="Open"
      accept=".json"
      multiple={false}
      on.files={for file in value { plan_file.open(file) }}
    >
      <Icon name={icons.folder_open}/><span class="wide-only">"Open"</span>
    </uploads.FileButton>
    <button class="ghost" aria-label="Download" on.click={plan_file.download()}>
      <Icon name={icons.download}/><span class="wide-only">"Download"</span>
    </button>
    <button class="ghost" aria-label="Help" on.click={commands.set_help(true)}>
      <Icon name={icons.info}/><span class="wide-only">"Help"</span>
    </button>
  </header>
}
