// Pairs the numbers in a news story with the table behind them.
import icons { Icon }
import uploads
import widgets/dialog
import widgets/toasts
import widgets/tooltips
import ./desk
import ./selection
import ./views/keys
import ./views/revising
import ./views/start { Editor, Start }
import ./views/toolbar { Toolbar }
import ./views/workspace { Workspace }

view Page() {
  live is_working = desk.original is not none and not selection.is_editing

  // The whole page takes files, or one that missed its mark would open in the page's place.
  <uploads.DropZone
    class="app"
    on.files={if @is_working { revising.take_dropped(value) }}
    on.keydown={if @is_working { keys.press(event) }}
  >
    <header class="masthead">
      <span class="brand">
        <Icon name={icons.newspaper}/><span>"The Story and Its Table"</span>
      </span>
      if not selection.is_editing { <Toolbar/> }
    </header>
    if selection.is_editing {
      <Editor/>
    } else if desk.original is none {
      <Start/>
    } else {
      <Workspace/>
    }
    <keys.Help/>
    <dialog.ConfirmDialog/>
    <toasts.ToastList/>
    <tooltips.Tooltips/>
  </uploads.DropZone>
}
