// The corrections on offer for a claim that's broken or loose.
import ../desk
import ../links/corrections
import ../selection
import ../stories/review { Item }

pub view Offers(item: Item) {
  if item.is_quoted {
    <p class="alert warning">
      "This is inside a quotation. Correcting it changes what someone said."
    </p>
  }
  if not item.warnings.is_empty() {
    <p class="alert warning">
      "{item.warnings.map(warning => warning.reason).join(" ")} "
      "The words round it may no longer fit, so it isn't accepted in bulk."
    </p>
  }
  if item.corrections.is_empty() {
    <p class="alert danger">
      "No change to these words alone can make the sentence true. It needs rewriting."
    </p>
  } else {
    <div class="offers">
      <span class="kind">
        if item.status == :loose { "Closer" } else { "Accept" }
      </span>
      for position, words in item.corrections key words {
        <button
          class="offer"
          class.primary={position == 0 and item.status == :broken}
          aria-label="Accept “{words}”"
          on.click={selection.accept(words)}
        >
          "{words}"
        </button>
      }
    </div>
  }
}

// Only the editor can say what should take the place of her own words.
pub view Truth(item: Item) {
  if item.said() is some(said) and item.link is some(link) and desk.latest is some(latest) {
    <p class="alert danger truth">
      <span>"What's true now: "<b>{corrections.truth(said, link, latest)}</b></span>
    </p>
  }
}
