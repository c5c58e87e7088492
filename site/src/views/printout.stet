// The list for each destination and the one to unpack by, on the screen and on paper.
import icons { Icon }
import widgets/tabs
import ../move
import ../rules/accessories
import ../rules/contents { Line }
import ../rules/items { Item }
import ../rules/lists { Destination }
import ../rules/spaces { Kind }
import ../wording { liters }
import ./flags { Flags }
import ./totals { Totals }

type Sheet = bound_for(Destination) | unpacking

const sheets: List<Sheet> =
  Destination.all.map(destination => Sheet.bound_for(destination)) + [Sheet.unpacking]

fn Sheet.title(self) -> Str {
  match self {
    :bound_for(destination) => destination.title
    :unpacking => "Unpacking"
  }
}

fn has_lines(sheet: Sheet) -> Bool {
  match sheet {
    :bound_for(destination) => not lists.bound_for(move.plan.items, destination).is_empty()
    :unpacking => move.plan.items.any((_, item) => not item.is_going())
  }
}

pub view Lists() {
  // With none chosen, every list that has something on it is shown.
  var chosen: Sheet? = none
  live shown = sheets.filter(sheet => (@chosen is none or @chosen == sheet) and has_lines(sheet))
  live choices: List<Sheet?> = [none] + sheets.map(sheet => some(sheet))

  <div class="stack screen">
    <header class="screen-only">
      <hgroup><h1>"Your lists"</h1><p>"Each one prints on a sheet of its own."</p></hgroup>
      <button class="primary" disabled={@shown.is_empty()} on.click={Window.print()}>
        <Icon name={icons.printer}/>
        if @chosen is none { "Print all" } else { "Print this list" }
      </button>
    </header>
    <div class="stack screen-only">
      <Totals/>
      <tabs.Tabs
        id="lists"
        aria-label="Destinations"
        items={@choices}
        selected={@chosen}
        on.select={@chosen = value}
      >
        view label(choice) { {choice?.title() else "All"} }
      </tabs.Tabs>
    </div>
    <tabs.Panel id="lists">
      if @shown.is_empty() { <p class="empty">"There's nothing here yet."</p> }
      <div class="papers">
        for sheet in @shown key sheet.title() {
          match sheet {
            :bound_for(destination) => <DestinationSheet destination={destination}/>
            :unpacking => <UnpackingSheet/>
          }
        }
      </div>
    </tabs.Panel>
  </div>
}

// A sheet's paper and heading. `count` is of things, and `volume` is in liters.
view Paper(title: Str, count: Int, volume: Int, children: view(), ...article) {
  <article class="panel paper" ...>
    <header>
      <h2>{title}</h2>
      <p class="muted">"{count.with_noun("thing", "things")}, {liters(volume)}"</p>
    </header>
    children()
  </article>
}

view DestinationSheet(destination: Destination) {
  live listed = lists.bound_for(move.plan.items, destination)
  live count = @listed.sum(item => lists.count(item, destination))
  live volume = @listed.sum(item => lists.count(item, destination) * item.liters)

  <Paper title={destination.title} count={@count} volume={@volume} data-verdict={destination}>
    for kind in Kind.all if @listed.any(item => item.kind == kind) {
      <h3 class="eyebrow">{kind.label}</h3>
      <ul>
        for item in @listed if item.kind == kind {
          <ListedItem item={item} destination={destination}/>
        }
      </ul>
    }
  </Paper>
}

view ListedItem(item: Item, destination: Destination) {
  live partners = accessories.served_by(move.plan.items, item)
    .filter(other => lists.count(other, destination) > 0)

  <li>
    <div>
      <span class="what">"{lists.count(item, destination)} × {item.name}"</span>
      if not @partners.is_empty() { <small>"Goes with {wording.names(@partners)}"</small> }
      if item.set is some(name) { <small>"Part of {name}"</small> }
      if item.is_going() or destination is not (:sell | :give) { <Flags item={item}/> }
    </div>
    if destination == :sell { <span class="blank">"Price"</span> }
    if destination == :give { <span class="blank">"For"</span> }
  </li>
}

view UnpackingSheet() {
  live count = move.plan.items.values().sum(item => Int(item.tally.staying()))
  live volume = move.plan.items.values().sum(item => item.staying_liters())

  <Paper title="Unpacking" count={@count} volume={@volume} class="unpacking">
    for at, space in move.plan.spaces {
      <Place name={space.name} lines={contents.in_space(move.placings, at)}/>
    }
    <Place name="No place yet" lines={move.left_over}/>
  </Paper>
}

view Place(name: Str, lines: List<Line>) {
  if lines.is_empty() { return }
  <h3 class="eyebrow">{name}</h3>
  <ul>
    for line in lines key line.item.id {
      <li>
        <div>
          <span class="what">{wording.line(line)}</span>
          if line.pinned > 0 { <small>{wording.pinned(line.pinned)}</small> }
          if move.plan.is_undecided(line.item) { <small>"Not all decided"</small> }
        </div>
      </li>
    }
  </ul>
}
