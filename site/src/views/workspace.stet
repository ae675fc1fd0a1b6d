// The main screen, with the story beside the table and the panel for one claim.
import extra/panes { Pane, Panes }
import ../desk
import ../selection
import ./cells { Cells }
import ./inspector { Inspector }
import ./proof { Proof }
import ./steps { Steps }

const side_by_side = [
  Pane { label: "Story", least: 320 },
  Pane { label: "Sources", size: 740, least: 420 },
]

const stacked = [
  Pane { label: "Claim", least: 180 },
  Pane { label: "Table", size: 316, least: 120 },
]

pub view Workspace() {
  <main class="workspace">
    <Steps/>
    <Panes class="desk" panes={side_by_side}>
      view pane(index) {
        if index == 0 { <div class="page"><Proof/></div> } else { <Sources/> }
      }
    </Panes>
  </main>
}

view Sources() {
  <Panes panes={stacked} is_stacked>
    view pane(index) {
      if index == 0 { <Panel/> } else { <Sheet/> }
    }
  </Panes>
}

view Sheet() {
  <section class="sheet" aria-label="Table">
    <header><h2>"Original table"</h2><span class="muted">{desk.original_sheet.name}</span></header>
    if desk.original is some(shown) { <Cells key={desk.original_sheet.text} shown={shown}/> }
  </section>
}

view Panel() {
  <section class="panel" aria-label="The chosen claim" tabindex="-1">
    if selection.item is some(item) { <Inspector item={item}/> }
  </section>
}
