// The buttons in the masthead, which act on the whole story.
import icons { Icon }
import widgets/dialog
import widgets/toasts
import ../desk
import ../selection
import ./keys
import ./marker

pub view Toolbar() {
  <button
    class="ghost icon"
    aria-label="Undo"
    data-tip="Undo"
    disabled={not desk.can_undo}
    on.click={selection.undo()}
  >
    <Icon name={icons.undo_2}/>
  </button>
  <button
    class="ghost icon"
    aria-label="Redo"
    data-tip="Redo"
    disabled={not desk.can_redo}
    on.click={selection.redo()}
  >
    <Icon name={icons.redo_2}/>
  </button>
  if desk.original is not none {
    <button
      class="ghost icon wide-only"
      aria-label="Keyboard shortcuts"
      data-tip="Keyboard shortcuts"
      on.click={keys.show_help()}
    >
      <Icon name={icons.keyboard}/>
    </button>
    <button class="ghost" aria-label="New story" on.click={start_over()}>
      <Icon name={icons.file_plus}/><span class="wide-only">"New story"</span>
    </button>
    <button class="ghost" aria-label="Edit story" on.click={selection.start_editing()}>
      <Icon name={icons.pencil}/><span class="wide-only">"Edit story"</span>
    </button>
    <button class="ghost" aria-label="Mark words" on.click={marker.start()}>
      <Icon name={icons.highlighter}/><span class="wide-only">"Mark words"</span>
    </button>
    <button class.primary={desk.is_finished} aria-label="Copy story" on.click={copy_story()}>
      <Icon name={icons.clipboard}/><span class="wide-only">"Copy story"</span>
    </button>
  }
}

action start_over() {
  skip if running

  detail = "This story, its tables and its links will be cleared from this browser."
  if await dialog.confirm(
    "Start a new story?",
    detail: detail,
    accept: "Clear it",
    is_destructive: true,
  ) {
    desk.clear()
    selection.select(none)
  }
}

action copy_story() {
  restart if running

  waiting = desk.items.count(item => item.needs_attention())
  if not await Clipboard.write(desk.text) {
    toasts.show("This browser wouldn't copy the story. Copy it from Edit story.", kind: :error)
  } else if waiting > 0 {
    toasts.show(
      "Copied, with {waiting.with_noun("claim", "claims")} still broken or unchecked.",
      kind: :warning,
    )
  } else if desk.total_question is some(row) {
    toasts.show("Copied, but you haven't said whether “{row}” is the total.", kind: :warning)
  } else {
    toasts.show("Copied{desk.caveat}.", kind: :success)
  }
}
