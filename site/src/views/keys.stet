// Keyboard shortcuts, for going through a story without the mouse.
import widgets/dialog
import widgets/shortcuts { Command }
import ../selection
import ./marker

// This many of a claim's proposals or corrections have a number key.
pub const numbered = 5

type Action =
  | next
  | previous
  | next_waiting
  | choose(Int)
  | dismiss
  | mark
  | overview
  | undo
  | redo
  | help

var listener = shortcuts.Listener()
var shows_help = false

const commands: List<Command<Action>> = [
  Command { id: :next, label: "Next claim", keys: "j" },
  Command { id: :previous, label: "Previous claim", keys: "k" },
  Command { id: :next_waiting, label: "Next claim that needs you", keys: "n" },
  Command { id: :choose(0), label: "Take the first source or correction", keys: "1" },
  Command { id: :choose(1), label: "Take the second, and so on", keys: "2" },
  Command { id: :dismiss, label: "Not from the table", keys: "x" },
  Command { id: :mark, label: "Mark words", keys: "m" },
  Command { id: :overview, label: "Back to the overview", keys: "escape" },
  Command { id: :undo, label: "Undo", keys: "mod+z" },
  Command { id: :redo, label: "Redo", keys: "mod+shift+z" },
  Command { id: :help, label: "These shortcuts", keys: "?" },
]

const unlisted: List<Command<Action>> = [
  Command { id: :choose(2), label: "Take the third", keys: "3" },
  Command { id: :choose(3), label: "Take the fourth", keys: "4" },
  Command { id: :choose(4), label: "Take the fifth", keys: "5" },
]

pub fn press(key: KeyEvent) {
  match @listener.press(key, commands + unlisted) else return {
    :next => selection.step(1)
    :previous => selection.step(-1)
    :next_waiting => selection.advance()
    // A key that's held down mustn't settle claims that nobody has looked at.
    :choose(position) => if not key.repeat { choose(position) }
    :dismiss => if not key.repeat and selection.item?.status.is_open == true { selection.dismiss() }
    :mark => marker.start()
    :overview => selection.select(none)
    :undo => selection.undo()
    :redo => selection.redo()
    :help => show_help()
  }
}

fn choose(position: Int) {
  item = copy (selection.item else return)
  if item.status.is_open {
    if item.proposals.get(position) is some(proposal) { selection.confirm(proposal.link) }
  } else if item.corrections.get(position) is some(words) {
    selection.accept(words)
  }
}

pub fn show_help() { @shows_help = true }

pub view Help() {
  if @shows_help {
    <dialog.Dialog aria-label="Keyboard shortcuts" on.close={@shows_help = false}>
      <h2>"Keyboard shortcuts"</h2>
      <shortcuts.Sheet commands={commands}/>
      <footer><button on.click={@shows_help = false}>"Close"</button></footer>
    </dialog.Dialog>
  }
}
