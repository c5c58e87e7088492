// Keep It or Let Go: a decluttering queue for someone who's moving to a smaller home.
import icons { Icon }
import site
import widgets/dialog
import widgets/toasts
import widgets/tooltips
import ./commands
import ./move
import ./steps { Step }
import ./views/belongings { Belongings }
import ./views/buttons { IconButton }
import ./views/decide { Decide }
import ./views/printout { Lists }
import ./views/storage_list { StorageList }
import ./views/whole_move { Banners, MoveMenu }

const config = site.Config { base: "./" }

// Nobody's work is replaced without a yes. The last claim makes any new step that's given the whole
// move join this list.
claim before move.start_afresh() { may_lose_the_move() }
claim before move.load_example() { may_lose_the_move() }
claim before move.restore(_) { may_lose_the_move() }

claim never uses move.take_step except [
  move.change,
  move.start_afresh,
  move.load_example,
  move.restore,
]

spec fn may_lose_the_move() -> Bool { move.has_work returned false or dialog.confirm returned true }

view Page() {
  <div class="shell" on.keydown={commands.press(event)}>
    <header class="screen-only">
      <span class="brand"><Icon name={icons.package_open}/>"Keep It or Let Go"</span>
      <nav>
        for step in Step.all {
          <a href={step.address()} aria-current={if step == steps.current { "page" }}>
            <Icon name={step.icon}/>{step.label}
          </a>
        }
      </nav>
      <div class="tools">
        <IconButton
          icon={icons.undo_2}
          label="Undo"
          disabled={not move.can_undo}
          on.click={move.undo_step()}
        />
        <IconButton
          icon={icons.redo_2}
          label="Redo"
          disabled={not move.can_redo}
          on.click={move.redo_step()}
        />
        <MoveMenu/>
      </div>
    </header>
    <main class="stack">
      <Banners/>
      match steps.current {
        :belongings => <Belongings/>
        :storage => <StorageList/>
        :decide => <Decide/>
        :lists => <Lists/>
      }
    </main>
    <dialog.ConfirmDialog/>
    <toasts.ToastList/>
    <tooltips.Tooltips/>
  </div>
}
