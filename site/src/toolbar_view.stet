import icons { Icon }
import ./commands
import ./desk

pub view Toolbar() {
  <div class="toolbar">
    <button disabled={not desk.pad.history.can_undo()} on.click={commands.run(:undo)}>
      <Icon name={icons.undo_2}/>"Undo"
    </button>
    <button disabled={not desk.pad.history.can_redo()} on.click={commands.run(:redo)}>
      <Icon name={icons.redo_2}/>"Redo"
    </button>
    <button on.click={commands.run(:copy_order)}><Icon name={icons.clipboard}/>"Copy"</button>
    <button on.click={commands.run(:print)}><Icon name={icons.printer}/>"Print"</button>
    <button on.click={commands.run(:help)}><Icon name={icons.keyboard}/>"Help"</button>
  </div>
}
