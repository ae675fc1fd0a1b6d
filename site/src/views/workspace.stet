// The main screen, with the story beside the table and the panel for one claim.
import uploads
import extra/panes { Pane, Panes }
import ../selection
import ./inspector { Inspector }
import ./overview { Overview }
import ./proof { Proof }
import ./revising
import ./sheet { Sheet }
import ./steps { Steps }

const side_by_side = [
  Pane { label: "Story", least: 320 },
  Pane { label: "Sources", size: 740, least: 420 },
]

const stacked = [
  Pane { label: "Claim", least: 180 },
  Pane { label: "Table", size: 316, least: 120 },
]

pub view Workspace() {
  <uploads.DropZone class="workspace" role="main" on.files={revising.take_dropped(value)}>
    <Steps/>
    <Panes class="desk" panes={side_by_side}>
      view pane(index) {
        if index == 0 { <div class="page"><Proof/></div> } else { <Sources/> }
      }
    </Panes>
  </uploads.DropZone>
}

view Sources() {
  <Panes panes={stacked} is_stacked>
    view pane(index) {
      if index == 0 { <Panel/> } else { <Sheet/> }
    }
  </Panes>
}

view Panel() {
  <section class="panel" aria-label="Claims" tabindex="-1">
    if selection.item is some(item) { <Inspector item={item}/> } else { <Overview/> }
  </section>
}
