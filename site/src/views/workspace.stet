// The main screen, with the story beside the table and the panel for one claim.
import extra/panes { Pane, Panes }
import ../selection
import ./inspector { Inspector }
import ./marker { Marker }
import ./overview { Overview }
import ./proof { Proof }
import ./sheet { Sheet }
import ./steps { Steps }
import ./totals { TotalQuestion }

const narrow = "(max-width: 50rem)"

const side_by_side = [
  Pane { label: "Story", least: 380 },
  Pane { label: "Sources", size: 740, least: 400 },
]

const stacked = [
  Pane { label: "Claim", least: 320 },
  Pane { label: "Table", size: 316, least: 120 },
]

pub view Workspace() {
  var is_narrow = Window.matches_media(narrow)

  task follow_width {
    loop {
      await Window.wait_for(["resize"])
      @is_narrow = Window.matches_media(narrow)
    }
  }

  <main class="workspace">
    <Steps/>
    <TotalQuestion/>
    if @is_narrow { <Column/> } else { <Desk/> }
  </main>
}

view Desk() {
  <Panes class="desk" panes={side_by_side}>
    view pane(index) {
      if index == 0 { <div class="page"><Proof/></div> } else { <Sources/> }
    }
  </Panes>
}

// On a phone, the chosen claim's panel stays at the bottom of the screen.
view Column() {
  <div class="column" class.has-claim={selection.item is not none or selection.is_marking}>
    <div class="page"><Proof/></div>
    <Panel/>
    <Sheet follows_claim={false}/>
  </div>
}

view Sources() {
  <Panes panes={stacked} is_stacked>
    view pane(index) {
      if index == 0 { <Panel/> } else { <Sheet/> }
    }
  </Panes>
}

view Panel() {
  <section class="panel" aria-label="Claims" tabindex="-1">
    if selection.is_marking {
      <Marker/>
    } else if selection.item is some(item) {
      <Inspector item={item}/>
    } else {
      <Overview/>
    }
  </section>
}
