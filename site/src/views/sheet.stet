// The pane with the latest table, and warnings about it.
import ../desk
import ../tables/revision
import ./cells { Cells }
import ./totals { TotalMarks }

// Where the page itself scrolls, following the claim would pull the story out of view.
pub view Sheet(follows_claim: Bool = true) {
  live is_revised = desk.revised is not none
  live sheet = if @is_revised { desk.revised_sheet } else { desk.original_sheet }
  live stale = if desk.original is some(first) and desk.revised is some(second) {
    revision.stale_totals(first, second)
  } else {
    []
  }

  <section class="sheet" aria-label="Table">
    <header>
      <h2>
        if @is_revised { "Revised table" } else { "Original table" }
      </h2>
      <span class="muted">{@sheet.name}</span>
      for at, each in desk.renames key at {
        <span class="badge">"“{each.original}” is now “{each.revised}”"</span>
      }
      if desk.latest is some(shown) { <TotalMarks key={@sheet.text} shown={shown}/> }
    </header>
    if not @stale.is_empty() {
      <p class="alert warning" role="alert">
        "The total row no longer adds up for {@stale.join(", ")}. Claims about totals go by that row."
      </p>
    }
    if desk.latest is some(shown) {
      <Cells
        key={@sheet.text}
        shown={shown}
        former={desk.former_texts}
        follows_claim={follows_claim}
      />
    }
  </section>
}
