// The main screen, where items arrive one by one for a verdict.
import icons { Icon }
import ../catalog
import ../move
import ./broken_set { BrokenSet }
import ./card { Card }
import ./finished { Finished }
import ./home { Home, Piles }
import ./item_dialogs { DialogForItem }
import ./news { News }
import ./totals { Totals }

pub view Decide() {
  var splitting: Text? = none
  var pinning: Text? = none

  <div class="beside-home">
    <div class="stack">
      if move.broken_set is some(name) {
        <BrokenSet name={name}/>
      } else if move.current is some(entry) {
        <Card
          entry={entry}
          on.split={@splitting = entry.item.id}
          on.pin={@pinning = entry.item.id}
        />
      } else {
        <Finished/>
      }
      <News/>
      <UpNext/>
    </div>
    <Home current={move.current?.item.id}/>
    <div class="stack"><Totals/><Piles/></div>
  </div>
  <DialogForItem about={:verdicts} item_id={edit @splitting}/>
  <DialogForItem about={:pins} item_id={edit @pinning}/>
}

view UpNext() {
  if move.current is none or move.entries.size < 2 { return }
  <div class="up-next">
    <h2 class="eyebrow">"{move.entries.size - 1} more in the queue"</h2>
    <ol>
      for entry in move.entries[1..min(move.entries.size, 4)] key entry.item.id {
        <li data-kind={entry.gauge.kind}>
          <span class="emblem"><Icon name={catalog.item_icon(entry.item)}/></span>
          {entry.item.name}
        </li>
      }
    </ol>
  </div>
}
