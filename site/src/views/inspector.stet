// The panel for one claim: its possible sources, or its verdict.
import icons { Icon }
import ../desk
import ../selection
import ../stories/judging { Status }
import ../stories/review { Item }
import ./builder { Builder }
import ./choices { Choices }
import ./evidence { Evidence }
import ./offers { Offers, Truth }
import ./renaming { Renaming }
import ./retyper { Retyper }

pub view Inspector(item: Item) {
  <header>
    <h2 class="prose">"“{item.words}”"</h2>
    <StatusBadge status={item.status}/>
    if item.meaning is some(meaning) { <span class="meaning">"means “{meaning}”"</span> }
    if item.was is some(was) { <span class="muted">"was “{was}”"</span> }
    <nav aria-label="Claims">
      <button class="ghost icon small" aria-label="Previous claim" on.click={selection.step(-1)}>
        <Icon name={icons.chevron_left}/>
      </button>
      <span class="muted">"{item.index + 1} of {desk.items.size}"</span>
      <button class="ghost icon small" aria-label="Next claim" on.click={selection.step(1)}>
        <Icon name={icons.chevron_right}/>
      </button>
      <button
        class="ghost icon small"
        aria-label="Back to the overview"
        on.click={selection.select(none)}
      >
        <Icon name={icons.x}/>
      </button>
    </nav>
  </header>
  <Details key={item.index} item={item}/>
}

pub view StatusBadge(status: Status) {
  <span class="verdict {status.name}">{status.label}</span>
}

view Details(item: Item) {
  var is_building = false
  var is_retyping = false

  <div class="details">
    if item.status == :dismissed {
      <p class="guidance">
        "You've said that this doesn't come from the table, so it isn't checked."
      </p>
    } else if item.said() is some(said) {
      if item.link is some(link) {
        <Evidence link={link} said={said}/>
      } else {
        <Choices item={item} said={said}/>
      }
    } else {
      <p class="guidance">
        "These words were saved as one claim, and are now read as two. "
        "Choose “Rewrite the sentence” and save it, to have them searched afresh."
      </p>
    }
    if item.status == :unknown and item.link is some(link) { <Renaming link={link}/> }
  </div>

  // The corrections are outside the part that scrolls, so that a short window never hides them.
  if item.status is :broken | :loose and item.meaning is none {
    <div class="remedy"><Offers item={item}/></div>
  } else if item.status == :broken {
    <div class="remedy"><Truth item={item}/></div>
  }
  <footer>
    if item.status.is_open {
      <button class="small" on.click={@is_building = true}>"Link by hand"</button>
      <button class="small" on.click={selection.dismiss()}>"Not from the table"</button>
    } else {
      <button class="small" on.click={selection.reopen()}>
        if item.link is none { "Check it after all" } else { "Change the source" }
      </button>
    }
    if item.meaning is not none {
      <button class="small" class.primary={item.status == :broken} on.click={@is_retyping = true}>
        "Retype"
      </button>
      <button class="small" on.click={selection.unmark()}>"Remove the mark"</button>
    }
    <button class="small" on.click={selection.start_editing()}>"Rewrite the sentence"</button>
  </footer>
  if @is_building and item.said() is some(said) and desk.latest is some(latest) {
    <Builder item={item} said={said} latest={latest} on.close={@is_building = false}/>
  }
  if @is_retyping and item.meaning is not none {
    <Retyper key={item.words} item={item} on.close={@is_retyping = false}/>
  }
}
