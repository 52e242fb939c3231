// A page on which engineers draw service boundaries round the modules and tables of one large
// application, and see what each boundary would cut.
import extra/panes { Pane, Panes }
import widgets/toasts
import widgets/tooltips
import ./canvas/board { Board }
import ./dialogs/popups { Popups }
import ./exchange/files
import ./panel/panel { Panel }
import ./state/commands
import ./state/document
import ./top_bar { TopBar }

const side_by_side = [
  Pane { label: "Board", least: 320 },
  Pane { label: "Analysis", size: 370, least: 330, most: 640, collapses: true },
]

const stacked = [
  Pane { label: "Board", least: 200 },
  Pane { label: "Analysis", size: 310, least: 100 },
]

var is_narrow = false

task watch_width {
  loop {
    @is_narrow = Window.size().0 < 760
    await Window.wait_for(["resize"])
  }
}

view Page() {
  <div class="app" on.keydown={commands.press(event)}>
    <TopBar/>
    if document.is_unreadable {
      <p class="alert warning" role="alert">
        "The sketch that was saved here can't be read, so this is the example."
        <button class="small" on.click={files.save_unreadable()}>"Download its text"</button>
      </p>
    }
    <main>
      <Panes
        panes={if @is_narrow { stacked } else { side_by_side }}
        is_stacked={@is_narrow}
        key={@is_narrow}
      >
        view pane(index) {
          if index == 0 { <Board/> } else { <Panel/> }
        }
      </Panes>
    </main>
    <Popups/>
    <toasts.ToastList/>
    <tooltips.Tooltips/>
  </div>
}
