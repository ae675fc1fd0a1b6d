// Bringing in a revised table.
import widgets/dialog
import widgets/toasts
import ../desk
import ../stories/work { Sheet }
import ../example/example
import ../selection
import ../tables/reader { Unreadable }
import ./sheet_field { SheetField }

fn use_revision(sheet: Sheet) fails Unreadable {
  desk.revise(sheet)
  selection.select(none)
}

// A file that can't be read leaves the last table in place.
pub action take_dropped(files: List<File>) {
  restart if running

  file = files.first() else return
  use_revision(await sheet_field.read_file(file)) catch unreadable {
    toasts.show(
      "{Files.name(file)} wasn't used. {unreadable.message()}",
      kind: :error,
      duration: 0s,
    )
  }
}

pub fn use_example() {
  use_revision(Sheet { name: "evictions-final.csv", text: example.revised }) catch _ {
    panic("the example is a table")
  }
}

pub view RevisionDialog(on.close) {
  var sheet = Sheet {}
  var problem = ""

  fn submit() {
    use_revision(@sheet) catch unreadable {
      @problem = unreadable.message()
      return
    }

    on.close()
  }

  <dialog.Dialog class="roomy" aria-label="Revised table" on.close={on.close()}>
    <form on.submit={submit()}>
      <SheetField label="The revised table" sheet={edit @sheet} problem={edit @problem}/>
      if not @problem.is_empty() { <p class="danger" role="alert">{@problem}</p> }
      <footer>
        <button type="button" on.click={on.close()}>"Cancel"</button>
        <button class="primary">"Check the story"</button>
      </footer>
    </form>
  </dialog.Dialog>
}
