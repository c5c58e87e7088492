// The controls that save or replace the whole move.
import browser
import icons { Icon }
import router
import uploads
import widgets/dialog
import widgets/menus
import ../move
import ../rules/plan { Saved }
import ../steps { Step }
import ../unreadable
import ./buttons { SingleClickButton }

pub view MoveMenu() {
  var is_opening = false

  <menus.Menu class="ghost icon" aria-label="More">
    view label() { <Icon name={icons.ellipsis}/> }
    <menus.MenuItem on.click={Files.download(File([move.backup()], "keep-it-or-let-go.json"))}>
      "Download a backup"
    </menus.MenuItem>
    <menus.MenuItem on.click={@is_opening = true}>"Open a backup"</menus.MenuItem>
    <menus.MenuItem on.click={load_example()}>"Load the example"</menus.MenuItem>
    <menus.MenuItem on.click={start_afresh()}>"Start afresh"</menus.MenuItem>
  </menus.Menu>
  if @is_opening { <OpenDialog on.close={@is_opening = false}/> }
}

pub view Banners() {
  for text in unreadable.texts { <Unreadable text={text}/> }
  if move.is_example {
    <p class="example screen-only">
      <span>
        <strong>"This is an example move."</strong>
        <span class="wide-only">
          " Let things go until they fit the new apartment, then try it with what you own."
        </span>
      </span>
      <button class="small" on.click={start_afresh()}>"Start my own"</button>
    </p>
  }
}

view Unreadable(text: Str) {
  <div class="alert danger screen-only unreadable">
    <p role="alert">
      "A move that was saved in this browser couldn't be read. Download its text and repair it, then open that or a backup from the menu. Dismissing this deletes the text."
    </p>
    <div class="row">
      <button class="small" on.click={Files.download(File([text], "unreadable-move.json"))}>
        "Download its text"
      </button>
      <SingleClickButton class="small" on.press={unreadable.dismiss(text)}>
        "Dismiss"
      </SingleClickButton>
    </div>
  </div>
}

fn may_replace() -> Bool {
  if not move.has_work() { return true }
  await dialog.confirm(
    "Replace this move?",
    detail: "Its belongings, storage and verdicts will go. To hold on to them, download a backup first.",
    accept: "Replace",
    is_destructive: true,
  )
}

action start_afresh() {
  skip if running

  if not await may_replace() { return }
  move.start_afresh()
  router.push(Step.belongings.address())
}

action load_example() {
  skip if running

  if await may_replace() { move.load_example() }
}

view OpenDialog(on.close) {
  var is_refused = false

  action open(file: File) {
    skip if running

    text = await Files.read_text(file)
    found = Saved.from_backup(text else "")
    @is_refused = found is none
    restored = found else return
    if not await may_replace() { return }
    move.restore(restored)
    await on.close()
  }

  <dialog.Dialog aria-label="Backup to open" on.close={on.close()}>
    <div class="stack">
      <h2>"Open a backup"</h2>
      <p>"It takes the place of the move that's here now."</p>
      if @is_refused {
        <p class="alert danger" role="alert">
          "That isn't a backup that this page can read, so nothing has changed."
        </p>
      }
      <div class="row">
        <button class="end" on.click={on.close()}>"Cancel"</button>
        <uploads.FileButton
          class="primary"
          accept=".json"
          multiple={false}
          on.files={for file in value { open(file) }}
        >
          "Choose a file"
        </uploads.FileButton>
      </div>
    </div>
  </dialog.Dialog>
}
