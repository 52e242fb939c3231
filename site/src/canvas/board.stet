// The canvas, with the tools above it and the legend below.
import icons { Icon }
import ../icon_button { IconButton }
import ../state/commands
import ../state/document
import ../state/pointer { Tool }
import ./canvas { Canvas }

table tool_icon(tool: Tool) -> icons.Drawing {
  :move   => icons.mouse_pointer_2
  :circle => icons.lasso
  :wire   => icons.spline
  :tie    => icons.link
}

pub view Board() {
  <section class="board" aria-label="Drawing board">
    <header>
      <Toolbar/>
      <p class="hint">{pointer.tool.hint}</p>
    </header>
    <Canvas/>
    if document.current.boxes.is_empty() {
      <div class="blank">
        <p>"Nothing here yet. Add modules and tables from the bar above, or start from a list."</p>
        <button on.click={commands.run(:open(:paste))}>"Paste a list of wires"</button>
      </div>
    }
    <footer><Legend/><ViewButtons/></footer>
  </section>
}

view Toolbar() {
  <div class="tray" role="group" aria-label="Tools">
    for tool in Tool.all {
      <button class="ghost" aria-pressed={pointer.tool == tool} on.click={pointer.choose(tool)}>
        <Icon name={tool_icon(tool)}/>
        {tool.label}
      </button>
    }
    <hr/>
    <button class="ghost" aria-label="Add a module" on.click={commands.run(:add(:module))}>
      <Icon name={icons.square_plus}/>
      "Module"
    </button>
    <button class="ghost" aria-label="Add a table" on.click={commands.run(:add(:table))}>
      <Icon name={icons.database}/>
      "Table"
    </button>
  </div>
}

view Legend() {
  <ul class="legend" aria-label="Legend">
    <li><b></b>"Still in the monolith"</li>
    <li><i class="cut"></i>"Over the network, a minute"</li>
    <li><i></i>"Call or write"</li>
    <li><i class="read"></i>"Read"</li>
    <li>
      <svg class="decoupled" viewBox="0 0 28 12" aria-hidden="true">
        <path class="dots" d="M2 6H15"/>
        <path d="M18 2L26 6L18 10Z"/>
      </svg>
      "Event or copy"
    </li>
    <li><Icon name={icons.link}/>"In an operation"</li>
    <li><Icon name={icons.refresh_cw}/>"In a circle"</li>
  </ul>
}

view ViewButtons() {
  <div class="tray" role="group" aria-label="View">
    <IconButton label="Tidy the layout" icon={icons.wand_sparkles} on.click={commands.run(:tidy)}/>
    <IconButton label="Zoom out" icon={icons.minus} on.click={commands.run(:zoom_out)}/>
    <IconButton label="Zoom in" icon={icons.plus} on.click={commands.run(:zoom_in)}/>
    <IconButton label="Show everything" icon={icons.maximize} on.click={commands.run(:fit)}/>
  </div>
}
