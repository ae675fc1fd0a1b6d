// The steps of the job along the top, each with how far it has got and what to do next.
import icons { Icon }
import ../desk
import ../example/example
import ../selection
import ../tables/revision
import ./revising { RevisionDialog }

pub view Steps() {
  <ol class="steps">
    <Linking/>
    <Revising/>
    <Correcting/>
  </ol>
}

view Step(number: Int, title: Str, progress: Str, is_done: Bool, children: view()) {
  <li class.done={is_done}>
    <span class="step-number">
      if is_done { <Icon name={icons.check}/> } else { "{number}" }
    </span>
    <div><b>{title}</b><small role="status">{progress}</small></div>
    children()
  </li>
}

view Linking() {
  live open = desk.items.count(item => item.status.is_open)
  live clear = desk.items.count(item => item.is_clear())
  live progress = if desk.items.is_empty() {
    "No claims found"
  } else {
    "{desk.items.size - @open} of {desk.items.size} settled"
  }

  fn confirm_clear() {
    selection.report_repeats(desk.confirm_clear_matches())
    go_to_first_open()
  }

  <Step number={1} title="Link the claims" progress={@progress} is_done={@open == 0}>
    if @clear > 0 and desk.total_question is none {
      <button class="primary" on.click={confirm_clear()}>
        "Confirm {@clear.with_noun("clear match", "clear matches")}"
      </button>
    } else if @open > 0 {
      <button on.click={go_to_first_open()}>"Settle {@open.with_noun("claim", "claims")}"</button>
    }
  </Step>
}

fn go_to_first_open() {
  selection.select(desk.items.find_where(item => item.status.is_open))
}

view Revising() {
  var is_asking = false
  live is_done = desk.revised is not none
  live is_next = not desk.items.any(item => item.needs_attention())
  live progress: Text = if desk.original is some(first) and desk.revised is some(second) {
    revision.summary(first, second, desk.former_texts)
  } else {
    "Drop it anywhere"
  }

  <Step number={2} title="Add the new table" progress={@progress} is_done={@is_done}>
    if @is_done {
      <button on.click={@is_asking = true}>"Replace it"</button>
    } else if desk.original_sheet.text == example.original {
      <button class.primary={@is_next} on.click={revising.use_example()}>"Use the example"</button>
    } else {
      <button class.primary={@is_next} on.click={@is_asking = true}>"Paste or choose"</button>
    }
    if @is_asking { <RevisionDialog on.close={@is_asking = false}/> }
  </Step>
}

view Correcting() {
  live wrong = desk.items.count(item => item.status.is_wrong)
  live open = desk.items.count(item => item.status.is_open)
  live progress: Text = if desk.total_question is not none {
    "Waiting for your answer"
  } else if @wrong > 0 {
    "{@wrong.with_noun("claim", "claims")} to fix"
  } else if desk.revised is none {
    "Waiting for the new table"
  } else if @open > 0 {
    "{@open} still unchecked"
  } else {
    "Nothing to fix{desk.caveat}"
  }

  <Step number={3} title="Correct the story" progress={@progress} is_done={desk.is_finished}>
    if desk.items.find_where(item => item.status.is_wrong) is some(first) {
      <button class.primary={@open == 0} on.click={selection.select(first)}>
        "Go through them"
      </button>
    }
  </Step>
}
