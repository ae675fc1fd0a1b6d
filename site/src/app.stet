// Pairs the numbers in a news story with the table behind them.
import icons { Icon }
import uploads
import widgets/dialog
import widgets/toasts
import widgets/tooltips
import ./desk
import ./selection
import ./stories/work
import ./views/builder
import ./views/choices
import ./views/gauge
import ./views/keys
import ./views/offers
import ./views/overview
import ./views/retyper
import ./views/revising
import ./views/start { Editor, Start }
import ./views/steps
import ./views/toolbar { Toolbar }
import ./views/totals
import ./views/workspace { Workspace }

// These cover every handler, including any that's added later. All that's saved is a change by one
// of Work's methods, or a step of Undo or Redo.
claim never uses Storage.set except [desk.change, desk.go_back, desk.go_forward]

// A link is only chosen by the controls that offer one: a source's button or its number key, the
// dialog for linking by hand, and the rounding of a claim that's confirmed already.
claim never uses work.Work.confirm except [
  choices.Choice,
  keys.choose,
  builder.Builder,
  gauge.Rounding,
]

// Changing a rounding confirms no repeats.
claim never uses work.Work.confirm_with_repeats except [
  choices.Choice,
  keys.choose,
  builder.Builder,
]

// A single correction is only accepted by its button or its number key.
claim never uses work.Work.accept except [offers.Offers, keys.choose]

// Marked words are only retyped in the dialog for that.
claim never uses work.Work.retype except [retyper.Retyper]

// Nothing is done in bulk but by the two views that have a button for it.
claim never uses work.Work.confirm_clear_matches except [steps.Linking]
claim never uses work.Work.accept_routine_corrections except [overview.Overview]

// Only the editor says whether a row is the total.
claim never uses work.Work.answer except [totals.TotalQuestion, totals.TotalMarks, totals.MarkForm]

view Page() {
  live is_working = desk.original is not none and not selection.is_editing

  // The whole page takes files, or one that missed its mark would open in the page's place.
  <uploads.DropZone
    class="app"
    on.files={if @is_working { revising.take_dropped(value) }}
    on.keydown={if @is_working { keys.press(event) }}
  >
    <header class="masthead">
      <span class="brand">
        <Icon name={icons.newspaper}/><span>"The Story and Its Table"</span>
      </span>
      if not selection.is_editing { <Toolbar/> }
    </header>
    if selection.is_editing {
      <Editor/>
    } else if desk.original is none {
      <Start/>
    } else {
      <Workspace/>
    }
    <keys.Help/>
    <dialog.ConfirmDialog/>
    <toasts.ToastList/>
    <tooltips.Tooltips/>
  </uploads.DropZone>
}
