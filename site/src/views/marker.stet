// Marking words that the page didn't: picking them out of the story, and saying what they mean.
import ../desk
import ../selection
import ../stories/marking
import ../words/sentences { Span }
import ../words/whole_words

live words = whole_words.find(desk.text, desk.story.spans())

// The first and the last of the words that she has picked, by their place among the story's.
var picked: (Int, Int)? = none

// She has pressed one end of a run, and her next press may be the other.
var anchor: Int? = none

// This is the one word that Tab stops at.
var cursor = 0

// Where the mouse went down, in case it's dragged.
var pressed: Int? = none

live run = if @picked is some((first, last)) { span_of(first, last) } else { none }

fn span_of(first: Int, last: Int) -> Span? {
  Span { start: (try @words.get(first)).start, end: (try @words.get(last)).end }
}

// Begins at this sentence, or else at that of the chosen claim.
pub action start(sentence: Span? = none) {
  restart if running

  from = (sentence else selection.item?.sentence)?.start else 0
  selection.start_marking()
  await next_draw()
  move_to(@words.partition_point(word => word.start < from))
}

fn move_to(at: Int) {
  if @words.get(at) is none { return }
  @cursor = at
  Window.focus("word-{at}")
  Window.scroll_into_view("word-{at}")
}

// Goes to the start of the next sentence, or back to the last such start.
fn move_by_sentence(is_forward: Bool) {
  starts = sentences.sentences(desk.text)
    .map(sentence => @words.partition_point(word => word.start < sentence.start))

  here = copy @cursor
  to = if is_forward {
    starts.first_where(at => at > here)
  } else {
    starts.last_where(at => at < here)
  }

  move_to(to else return)
}

fn pick(from: Int, to: Int) {
  (@picked, @anchor, @cursor) = ((min(from, to), max(from, to)), none, to)
}

fn press(at: Int) {
  first = copy @anchor
  pick(first else at, at)
  if first is none { @anchor = at }
}

// A sentence, with each word as a button.
pub view Words(span: Span) {
  live first = @words.partition_point(word => word.start < span.start)
  live end = @words.partition_point(word => word.start < span.end)
  live claims = desk.story.spans().filter(it => it.start < span.end and it.end > span.start)

  for at in @first..@end {
    word = @words[at]
    "{desk.text[(if at == @first { span.start } else { @words[at - 1].end })..word.start]}"
    <Word at={at} text={word.of(desk.text)} is_claim={@claims.any(it => it.has(word.start))}/>
  }
  "{desk.text[(if @end == @first { span.start } else { @words[@end - 1].end })..span.end]}"
}

view Word(at: Int, text: Str, is_claim: Bool) {
  <span
    id="word-{at}"
    class="word"
    class.in-claim={is_claim}
    role="button"
    tabindex={if at == @cursor { 0 } else { -1 }}
    aria-pressed={@picked is some((first, last)) and first <= at <= last}
    on.click={press(at)}
    on.pointerdown={@pressed = at}
    on.pointerup={if @pressed.take() is some(from) and from != at { pick(from, at) }}
    on.keydown={
      match event.key {
        "Enter" | " " => press(at)
        "ArrowLeft" => move_to(at - 1)
        "ArrowRight" => move_to(at + 1)
        "ArrowUp" => move_by_sentence(false)
        "ArrowDown" => move_by_sentence(true)
        else => return
      }
      event.prevent_default()
    }
  >
    "{text}"
  </span>
}

// The panel while she's marking.
pub view Marker() {
  var meaning = ""
  var problem = ""
  live refusal = if @run is some(span) { marking.refusal(desk.story, span) } else { none }

  // Another tab may change the story, and leave other words in those places.
  task start_afresh {
    restart on desk.text

    (@picked, @anchor, @pressed) = (none, none, none)
  }

  fn submit() {
    selection.mark(@run else return, @meaning) catch why { @problem = why.message() }
  }

  <header><h2 class="prose">"Mark words"</h2></header>
  <form class="details marker" on.submit={submit()}>
    <p class="guidance">
      "Press a word in the story. For several, press the first and then the last. "
      <span class="wide-only">"The arrow keys move between words, and Enter presses one."</span>
    </p>
    if @run is some(span) {
      <p class="prose picked" role="status">"“{span.of(desk.text)}”"</p>
    }
    <MeaningField meaning={edit @meaning} on.input={@problem = ""}/>
    if @refusal is some(why) {
      <p class="danger" role="alert">{why.message()}</p>
    } else if not @problem.is_empty() {
      <p class="danger" role="alert">{@problem}</p>
    }
    <div class="row">
      <button class="primary small" disabled={@run is none or @refusal is not none}>
        "Mark these words"
      </button>
      <button type="button" class="small" on.click={selection.select(none)}>"Cancel"</button>
    </div>
  </form>
}

pub view MeaningField(edit meaning: Text, on.input) {
  <label>
    "What they mean"
    <input
      autocomplete="off"
      autocapitalize="none"
      placeholder="Such as doubled, highest, more or less"
      value={edit @meaning}
      on.input={on.input()}
    />
  </label>
}
