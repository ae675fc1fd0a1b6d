// The main screen, with the story beside the panel for one claim.
import extra/panes { Pane, Panes }
import ../selection
import ./inspector { Inspector }
import ./proof { Proof }
import ./steps { Steps }

const side_by_side = [Pane { label: "Story", least: 320 }, Pane { label: "Sources", least: 420 }]

pub view Workspace() {
  <main class="workspace">
    <Steps/>
    <Panes class="desk" panes={side_by_side}>
      view pane(index) {
        if index == 0 { <div class="page"><Proof/></div> } else { <Panel/> }
      }
    </Panes>
  </main>
}

view Panel() {
  <section class="panel" aria-label="The chosen claim" tabindex="-1">
    if selection.item is some(item) { <Inspector item={item}/> }
  </section>
}
