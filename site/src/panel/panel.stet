// The panel beside the canvas.
import widgets/tabs
import ../inspector/inspector { Inspector }
import ../state/attention
import ../state/spotlight
import ./findings { Findings }
import ./scoreboard { Scoreboard }
import ./steps { Steps }
import ./suggestions { Suggestions }

table Tab | label: Str {
  cuts    | "Cuts"
  moves   | "Moves"
  order   | "Order"
}

var open_tab = Tab.cuts

pub view Panel() {
  <aside class="panel" aria-label="Analysis">
    <Scoreboard/>
    if attention.selected is some(subject) {
      <Inspector subject={subject} key={subject}/>
    } else {
      <Analysis/>
    }
  </aside>
}

view Analysis() {
  <tabs.Tabs
    id="analysis"
    aria-label="Analysis"
    items={Tab.all}
    selected={@open_tab}
    on.select={
      @open_tab = value
      spotlight.turn_off()
    }
  >
    view label(tab) {
      {tab.label}
      if tab == :moves and not suggestions.offered.is_empty() {
        <span class="badge primary" aria-hidden="true">{suggestions.offered.size}</span>
      }
    }
  </tabs.Tabs>
  <tabs.Panel id="analysis" class="panel-body" key={@open_tab}>
    match @open_tab {
      :cuts => <Findings/>
      :moves => <Suggestions/>
      :order => <Steps/>
    }
  </tabs.Panel>
}
