// Opens one of the dialogs that are about a listed item.
import ../move
import ./item_form { ItemDialog }
import ./pin_form { PinDialog }
import ./split { SplitDialog }

pub type Subject = details | verdicts | pins

// It's open while `item_id` names a listed item, so it closes if another tab removes that. Put it
// outside the card, row or line that opens it, since those come and go as the move changes.
pub view DialogForItem(about: Subject, edit item_id: Text?) {
  fn close() { @item_id = none }

  id = @item_id else return
  item = move.plan.items.get(id) else return

  match about {
    :details => <ItemDialog key={id} item={item} on.close={close()}/>
    :verdicts => <SplitDialog key={id} item={item} on.close={close()}/>
    :pins => <PinDialog key={id} item={item} on.close={close()}/>
  }
}
