// The badges that mark something that has been parted from what it goes with.
import ../move
import ../rules/accessories
import ../rules/items { Item }
import ../rules/sets
import ../wording

pub view Flags(item: Item) {
  live deprived = accessories.left_without(move.plan.items, item)

  if not @deprived.is_empty() {
    <span class="badge warning">"You're keeping {wording.names(@deprived)}"</span>
  }
  if accessories.is_stranded(move.plan.items, item) {
    <span class="badge warning">"Nothing left to serve"</span>
  }
  if item.set is some(name) and sets.is_broken(move.plan.items, name) {
    <span class="badge warning">"Set split up"</span>
  }
}
