// The dialog in which the editor gives her own claim new words and a new meaning.
import widgets/dialog
import ../desk
import ../selection
import ../stories/review { Item }
import ./marker { MeaningField }

pub view Retyper(item: Item, on.close) {
  var words = copy item.words
  var meaning = item.meaning else ""
  var problem = ""

  fn submit() {
    selection.retype(@words, @meaning) catch why {
      @problem = why.message()
      return
    }

    on.close()
  }

  <dialog.Dialog class="roomy" aria-label="Retype" on.close={on.close()}>
    <form class="builder" on.submit={submit()}>
      <h2>"Retype “{item.words}”"</h2>
      <blockquote class="prose">{item.sentence.of(desk.text)}</blockquote>
      <label>
        "New words"
        <input autocomplete="off" value={edit @words} on.input={@problem = ""}/>
      </label>
      <MeaningField meaning={edit @meaning} on.input={@problem = ""}/>
      if not @problem.is_empty() { <p class="danger" role="alert">{@problem}</p> }
      <footer>
        <button type="button" on.click={on.close()}>"Cancel"</button>
        <button class="primary">"Put them in the story"</button>
      </footer>
    </form>
  </dialog.Dialog>
}
