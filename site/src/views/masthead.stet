import icons { Icon }
import uploads
import widgets/menus
import ../files
import ../history
import ../rules/example { example_plan }
import ../rules/names { read_name }
import ../workspace

pub view Masthead() {
  <header class="masthead dark screen-only">
    <span class="wordmark"><Icon name={icons.snowflake}/>"Winter Kits"</span>
    <input
      class="quiet plan-title"
      aria-label="Name of the order"
      dir="auto"
      value="{workspace.current.title}"
      on.change={workspace.change(:by_typing, draft => draft.title = read_name(value))}
    />
    <div class="tools">
      <button
        class="ghost icon"
        aria-label="Undo"
        title="Undo"
        disabled={not history.can_undo}
        on.click={workspace.undo_change()}
      >
        <Icon name={icons.undo_2}/>
      </button>
      <button
        class="ghost icon"
        aria-label="Redo"
        title="Redo"
        disabled={not history.can_redo}
        on.click={workspace.redo_change()}
      >
        <Icon name={icons.redo_2}/>
      </button>
      <FileTools/>
    </div>
  </header>
}

view FileTools() {
  <menus.Menu class="ghost" aria-label="New">
    view label() {
      <Icon name={icons.file_plus}/><span class="wide-only">"New"</span>
    }
    <menus.MenuItem on.click={files.ask_to_start_empty()}>"An empty plan"</menus.MenuItem>
    <menus.MenuItem on.click={files.ask_to_open(example_plan())}>"The example"</menus.MenuItem>
  </menus.Menu>
  <uploads.FileButton
    class="ghost"
    aria-label="Open"
    accept=".json"
    multiple={false}
    on.files={for file in value { files.open_plan(file) }}
  >
    <Icon name={icons.folder_open}/><span class="wide-only">"Open"</span>
  </uploads.FileButton>
  <button class="ghost" aria-label="Save a copy" on.click={files.download_plan()}>
    <Icon name={icons.download}/><span class="wide-only">"Save a copy"</span>
  </button>
}
