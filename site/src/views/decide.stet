// The main screen, where things arrive one by one for a verdict.
import icons { Icon }
import ../catalog
import ../move
import ./broken_set { BrokenSet }
import ./card { Card }
import ./finished { Finished }
import ./home { Home, Piles }
import ./news { News }
import ./pin_form { PinDialog }
import ./split { SplitDialog }
import ./totals { Totals }

pub view Decide() {
  // These are items' ids. Their dialogs are outside the card, which another tab may replace.
  var splitting: Text? = none
  var pinning: Text? = none

  <div class="beside-home">
    <div class="stack">
      if move.broken_set is some(name) {
        <BrokenSet name={name}/>
      } else if move.current is some(entry) {
        <Card
          entry={entry}
          on.split={@splitting = entry.item.id}
          on.pin={@pinning = entry.item.id}
        />
      } else {
        <Finished/>
      }
      <News/>
      <UpNext/>
    </div>
    <Home current={move.current?.item.id}/>
    <div class="stack"><Totals/><Piles/></div>
  </div>
  if @splitting is some(id) and move.plan.items.get(id) is some(item) {
    <SplitDialog key={id} item={item} on.close={@splitting = none}/>
  }
  if @pinning is some(id) and move.plan.items.get(id) is some(item) {
    <PinDialog key={id} item={item} on.close={@pinning = none}/>
  }
}

view UpNext() {
  if move.current is none or move.entries.size < 2 { return }
  <div class="up-next">
    <h2 class="eyebrow">"{move.entries.size - 1} more in the queue"</h2>
    <ol>
      for entry in move.entries[1..min(move.entries.size, 4)] key entry.item.id {
        <li data-kind={entry.gauge.kind}>
          <span class="emblem"><Icon name={catalog.item_icon(entry.item)}/></span>
          {entry.item.name}
        </li>
      }
    </ol>
  </div>
}
