// Keep It or Let Go: a decluttering queue for someone who's moving to a smaller home.
import icons { Icon }
import site
import widgets/tooltips
import ./commands
import ./move
import ./steps { Step }
import ./views/decide { Decide }
import ./views/printout { Lists }

const config = site.Config { base: "./" }

view Page() {
  <div class="shell" on.keydown={commands.press(event)}>
    <header class="screen-only">
      <span class="brand"><Icon name={icons.package_open}/>"Keep It or Let Go"</span>
      <nav>
        for step in Step.all {
          <a href={step.address()} aria-current={if step == steps.current { "page" }}>
            <Icon name={step.icon}/>{step.label}
          </a>
        }
      </nav>
      <div class="row tools">
        <button
          class="ghost icon"
          aria-label="Undo"
          data-tip="Undo"
          disabled={not move.can_undo}
          on.click={move.undo_step()}
        >
          <Icon name={icons.undo_2}/>
        </button>
        <button
          class="ghost icon"
          aria-label="Redo"
          data-tip="Redo"
          disabled={not move.can_redo}
          on.click={move.redo_step()}
        >
          <Icon name={icons.redo_2}/>
        </button>
      </div>
    </header>
    <main>
      match steps.current {
        :decide => <Decide/>
        :lists => <Lists/>
      }
    </main>
    <tooltips.Tooltips/>
  </div>
}
