// What takes the card's place when the queue is empty.
import icons { Icon }
import ../move
import ../steps { Step }
import ./buttons { SingleClickButton }

pub view Finished() {
  <article class="panel stack finished" data-verdict="keep">
    match move.outlook {
      :nothing_listed => {
        <span class="emblem large"><Icon name={icons.boxes}/></span>
        <h1>"Nothing to decide yet"</h1>
        <p>
          "List what you own, and then the storage that you'll have. Things will come up here one by one."
        </p>
        <a class="button primary" href={Step.belongings.address()}>"List your belongings"</a>
      }
      :fits => {
        <span class="emblem large"><Icon name={icons.key_round}/></span>
        <h1>"That was the last one"</h1>
        <p>"All that you're bringing has a place in the new home."</p>
        <a class="button primary" href={Step.lists.address()}>"See your lists"</a>
      }
      :over | :too_big | :left_over => {
        <span class="emblem large" data-verdict="box"><Icon name={icons.repeat}/></span>
        <h1>"One more round"</h1>
        <p>"The queue is empty, but what you've kept and boxed needs more room than you have."</p>
        for kind in move.short_kinds {
          <SingleClickButton on.press={move.reconsider(kind)}>
            "Go through {kind.label} again"
          </SingleClickButton>
        }
        <a href={Step.storage.address()}>"Add more storage"</a>
      }
    }
    if move.plan.items.any((_, item) => item.tally.shares.boxed > 0) {
      <SingleClickButton class="ghost" on.press={move.unbox()}>
        <Icon name={icons.package_open}/>"Open the boxes"
      </SingleClickButton>
    }
  </article>
}
