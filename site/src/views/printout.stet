// The list for each destination, on the screen and on paper.
import icons { Icon }
import widgets/tabs
import ../move
import ../rules/accessories
import ../rules/items { Item }
import ../rules/lists { Destination }
import ../rules/spaces { Kind }
import ../wording { liters }
import ./flags { Flags }
import ./totals { Totals }

pub view Lists() {
  // With none chosen, every list that has something on it is shown.
  var chosen: Destination? = none
  live shown = Destination.all.filter(destination => {
    (@chosen is none or @chosen == destination)
      and not lists.bound_for(move.plan.items, destination).is_empty()
  })

  live choices: List<Destination?> = [none] + Destination.all.map(destination => some(destination))

  <div class="stack screen">
    <header class="screen-only">
      <hgroup><h1>"Your lists"</h1><p>"Each one prints on a sheet of its own."</p></hgroup>
      <button class="primary" disabled={@shown.is_empty()} on.click={Window.print()}>
        <Icon name={icons.printer}/>
        if @chosen is none { "Print all" } else { "Print this list" }
      </button>
    </header>
    <div class="stack screen-only">
      <Totals/>
      <tabs.Tabs
        id="lists"
        aria-label="Destinations"
        items={@choices}
        selected={@chosen}
        on.select={@chosen = value}
      >
        view label(choice) { {choice?.title else "All"} }
      </tabs.Tabs>
    </div>
    <tabs.Panel id="lists">
      if @shown.is_empty() { <p class="empty">"There's nothing here yet."</p> }
      <div class="papers">
        for destination in @shown { <Paper destination={destination}/> }
      </div>
    </tabs.Panel>
  </div>
}

view Paper(destination: Destination) {
  live listed = lists.bound_for(move.plan.items, destination)
  live count = @listed.sum(item => lists.count(item, destination))
  live volume = @listed.sum(item => lists.count(item, destination) * item.liters)

  <article class="panel paper" data-verdict={destination}>
    <header>
      <h2>{destination.title}</h2>
      <p class="muted">"{@count.with_noun("thing", "things")}, {liters(@volume)}"</p>
    </header>
    for kind in Kind.all if @listed.any(item => item.kind == kind) {
      <h3 class="eyebrow">{kind.label}</h3>
      <ul>
        for item in @listed if item.kind == kind { <Line item={item} destination={destination}/> }
      </ul>
    }
  </article>
}

view Line(item: Item, destination: Destination) {
  live partners = accessories.served_by(move.plan.items, item)
    .filter(other => lists.count(other, destination) > 0)

  <li>
    <div>
      <span class="what">"{lists.count(item, destination)} × {item.name}"</span>
      if not @partners.is_empty() { <small>"Goes with {wording.names(@partners)}"</small> }
      if item.set is some(name) { <small>"Part of {name}"</small> }
      if item.is_going() or destination is not (:sell | :give) { <Flags item={item}/> }
    </div>
    if destination == :sell { <span class="blank">"Price"</span> }
    if destination == :give { <span class="blank">"For"</span> }
  </li>
}
