import icons { Icon }
import ../rules/names { read_name }
import ../workspace

pub view Masthead() {
  <header class="masthead dark screen-only">
    <span class="wordmark"><Icon name={icons.snowflake}/>"Winter Kits"</span>
    <input
      class="quiet plan-title"
      aria-label="Name of the order"
      dir="auto"
      value="{workspace.current.title}"
      on.change={workspace.change(draft => draft.title = read_name(value))}
    />
    <div class="tools">
      <button
        class="ghost icon"
        aria-label="Undo"
        title="Undo"
        disabled={not workspace.can_undo}
        on.click={workspace.undo_change()}
      >
        <Icon name={icons.undo_2}/>
      </button>
      <button
        class="ghost icon"
        aria-label="Redo"
        title="Redo"
        disabled={not workspace.can_redo}
        on.click={workspace.redo_change()}
      >
        <Icon name={icons.redo_2}/>
      </button>
    </div>
  </header>
}
