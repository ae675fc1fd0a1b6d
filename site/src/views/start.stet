// The first screen, which takes a story and the table that it was written from.
import icons { Icon }
import ../desk
import ../stories/work { Sheet }
import ../example/example
import ../selection
import ./sheet_field { SheetField }

pub view Start() {
  <main class="start">
    <header>
      <div>
        <h1>"The data changed. Which sentences are now wrong?"</h1>
        <p>
          "Pair each number in your story with the cells behind it. When a revised table comes in, "
          "see what still holds, and fix the rest without touching another character."
        </p>
        <button
          on.click={desk.submit(example.story, Sheet {
            name: "evictions.csv",
            text: example.original,
          })}
        >
          "Try it on an example"<Icon name={icons.arrow_right}/>
        </button>
      </div>
      <Specimen/>
    </header>
    <StoryForm action_label="Find the claims"/>
    <p class="muted">"Nothing is uploaded. Your story and tables stay in this browser."</p>
  </main>
}

view Specimen() {
  <figure class="specimen" aria-hidden="true">
    <p class="prose">
      "Filings "
      <span class="mention broken"><del>"doubled"</del>" "<ins>"nearly doubled"</ins></span>
      " in Eastfield, as tenants across the city were pursued for "
      <span class="mention holds">"$8.9 million"</span>"."
    </p>
    <dl>
      <dt>"Eastfield, filings"</dt><dd>"318 → "<del>"655"</del>" "<ins>"598"</ins></dd>
      <dt>"Unpaid rent, total"</dt><dd><del>"8,874,000"</del>" 8,921,000"</dd>
    </dl>
  </figure>
}

pub view Editor() {
  task put_caret_after_claim {
    end = desk.story.spans().get(selection.item?.index else -1)?.end else 0
    Window.place_caret("story", desk.text[..end])
    Window.focus("story")
  }

  <main class="start editing">
    <hgroup>
      <h1>"Edit the story"</h1>
      <p>
        "A sentence that you leave alone keeps its links. One that you change is searched afresh."
      </p>
    </hgroup>
    <StoryForm action_label="Save">
      <button type="button" on.click={selection.stop_editing()}>"Cancel"</button>
    </StoryForm>
  </main>
}

view StoryForm(action_label: Str, children: view()) {
  var text = copy desk.text
  var sheet = copy desk.original_sheet
  var problem = ""

  // This is what saving would replace, as far as the editor knows.
  var replaced = (copy desk.text, copy desk.original_sheet)

  fn submit() {
    if @text.is_blank() {
      @problem = "Paste the story first."
      return
    }

    if @replaced != (desk.text, desk.original_sheet) {
      @replaced = (copy desk.text, copy desk.original_sheet)
      @problem = "The story or its table has changed in another tab. Save again to replace that."
      return
    }

    desk.submit(@text, @sheet) catch unreadable {
      @problem = unreadable.message()
      return
    }

    selection.stop_editing()
    selection.select(none)
  }

  <form class="story-form" on.submit={submit()}>
    <div class="field">
      <div class="field-heading"><label for="story">"The story"</label></div>
      <textarea
        id="story"
        class="prose"
        placeholder="Paste the story here, headline and all."
        value={edit @text}
        on.input={@problem = ""}
        on.paste={event.stop_propagation()}
      ></textarea>
    </div>
    <SheetField label="The table it was written from" sheet={edit @sheet} problem={edit @problem}/>
    <footer>
      if not @problem.is_empty() { <p class="danger" role="alert">{@problem}</p> }
      children()
      <button class="primary">{action_label}</button>
    </footer>
  </form>
}
