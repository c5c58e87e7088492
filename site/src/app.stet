// Keep It or Let Go: a decluttering queue for someone who's moving to a smaller home.
import icons { Icon }
import widgets/tooltips
import ./commands
import ./move
import ./views/decide { Decide }

view Page() {
  <div class="shell" on.keydown={commands.press(event)}>
    <header>
      <span class="brand"><Icon name={icons.package_open}/>"Keep It or Let Go"</span>
      <div class="row tools">
        <button
          class="ghost icon"
          aria-label="Undo"
          data-tip="Undo"
          disabled={not move.can_undo}
          on.click={move.undo_step()}
        >
          <Icon name={icons.undo_2}/>
        </button>
        <button
          class="ghost icon"
          aria-label="Redo"
          data-tip="Redo"
          disabled={not move.can_redo}
          on.click={move.redo_step()}
        >
          <Icon name={icons.redo_2}/>
        </button>
      </div>
    </header>
    <main>
      <Decide/>
    </main>
    <tooltips.Tooltips/>
  </div>
}
