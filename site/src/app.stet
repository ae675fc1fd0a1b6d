// Pairs the numbers in a news story with the table behind them.
import icons { Icon }
import widgets/toasts
import ./desk
import ./views/start { Start }
import ./views/workspace { Workspace }

view Page() {
  <div class="app">
    <header class="masthead">
      <span class="brand"><Icon name={icons.newspaper}/>"The Story and Its Table"</span>
    </header>
    if desk.original is none { <Start/> } else { <Workspace/> }
    <toasts.ToastList/>
  </div>
}
