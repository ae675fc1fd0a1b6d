// Pairs the numbers in a news story with the table behind them.
import icons { Icon }
import widgets/dialog
import widgets/toasts
import widgets/tooltips
import ./desk
import ./selection
import ./views/keys
import ./views/start { Editor, Start }
import ./views/toolbar { Toolbar }
import ./views/workspace { Workspace }

view Page() {
  <div class="app" on.keydown={keys.press(event)}>
    <header class="masthead">
      <span class="brand">
        <Icon name={icons.newspaper}/><span>"The Story and Its Table"</span>
      </span>
      if not selection.is_editing { <Toolbar/> }
    </header>
    if selection.is_editing {
      <Editor/>
    } else if desk.original is none {
      <Start/>
    } else {
      <Workspace/>
    }
    <keys.Help/>
    <dialog.ConfirmDialog/>
    <toasts.ToastList/>
    <tooltips.Tooltips/>
  </div>
}
