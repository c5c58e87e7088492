// The badges that mark a stranded accessory or a piece of a broken set.
import ../move
import ../rules/accessories
import ../rules/items { Item }
import ../rules/sets

pub view Flags(item: Item) {
  if accessories.is_stranded(move.plan.items, item) {
    <span class="badge warning">"Nothing left to serve"</span>
  }
  if item.set is some(name) and sets.is_broken(move.plan.items, name) {
    <span class="badge warning">"Set split up"</span>
  }
}
