// The keyboard shortcuts.
import widgets/shortcuts { Command, Keys }
import ./move
import ./rules/tally { Verdict }
import ./steps

type Action = decide(Verdict) | undo | redo

var listener = shortcuts.Listener()

pub table key_for(verdict: Verdict) -> Keys {
  :keep => "k"
  :sell => "s"
  :give => "g"
  :box  => "b"
}

pub fn press(key: KeyEvent) {
  var commands: List<Command<Action>> = [
    Command { id: Action.undo, label: "Undo", keys: "mod+z" },
    Command { id: Action.redo, label: "Redo", keys: "mod+shift+z" },
  ]

  // A key that's held down would otherwise sell everything.
  if steps.current == :decide and not key.repeat {
    for verdict in Verdict.all {
      commands.push(Command {
        id: Action.decide(verdict),
        label: verdict.label,
        keys: key_for(verdict),
      })
    }
  }

  match @listener.press(key, commands) else return {
    :decide(verdict) => if move.current is some(entry) { move.decide(entry.item, verdict) }
    :undo => move.undo_step()
    :redo => move.redo_step()
  }
}
