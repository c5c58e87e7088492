// The dialog round each form, which keeps what's typed there from being lost by accident.
import form_state
import router
import widgets/dialog { AlertDialog }
import ../rules/naming

pub view FormDialog(form_id: Str, on.close, children: view(), ...AlertDialog) {
  task ask_before_leaving {
    run while form_state.is_dirty(form_id)

    await router.ask_before_leaving("Leave without saving?")
  }

  <AlertDialog on.close={on.close()} ...>children()</AlertDialog>
}

pub fn name_problem(name: Str) -> Text? {
  if naming.is_blank(name) { "Enter a name." } else { none }
}
