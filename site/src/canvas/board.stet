// The canvas, with the tools above it and the legend below.
import icons { Icon }
import ../state/actions
import ../state/camera
import ../state/document
import ../state/pointer { Tool }
import ./canvas { Canvas }

table tool_icon(tool: Tool) -> icons.Drawing {
  :move   => icons.mouse_pointer_2
  :circle => icons.lasso
  :wire   => icons.spline
  :tie    => icons.link
}

pub view Board() {
  <section class="board" aria-label="Drawing board">
    <header>
      <Toolbar/>
      <p class="hint">{pointer.tool.hint}</p>
    </header>
    <Canvas/>
    if document.current.boxes.is_empty() {
      <p class="blank">"Nothing here yet. Add a module and a table, and wire them together."</p>
    }
    <footer><Legend/><ZoomButtons/></footer>
  </section>
}

view Toolbar() {
  <div class="tray" role="group" aria-label="Tools">
    for tool in Tool.all {
      <button class="ghost" aria-pressed={pointer.tool == tool} on.click={pointer.choose(tool)}>
        <Icon name={tool_icon(tool)}/>
        {tool.label}
      </button>
    }
    <hr/>
    <button class="ghost" aria-label="Add a module" on.click={actions.add_box(:module)}>
      <Icon name={icons.square_plus}/>
      "Module"
    </button>
    <button class="ghost" aria-label="Add a table" on.click={actions.add_box(:table)}>
      <Icon name={icons.database}/>
      "Table"
    </button>
  </div>
}

view Legend() {
  <ul class="legend" aria-label="Legend">
    <li><b></b>"Still in the monolith"</li>
    <li><i class="cut"></i>"Over the network, a minute"</li>
    <li><i></i>"Call or write"</li>
    <li><i class="read"></i>"Read"</li>
    <li><Icon name={icons.link}/>"In an operation"</li>
    <li><Icon name={icons.refresh_cw}/>"In a circle"</li>
  </ul>
}

view ZoomButtons() {
  <div class="tray" role="group" aria-label="Zoom">
    <button
      class="ghost icon small"
      aria-label="Zoom out"
      data-tip="Zoom out"
      on.click={camera.zoom(0.8)}
    >
      <Icon name={icons.minus}/>
    </button>
    <button
      class="ghost icon small"
      aria-label="Zoom in"
      data-tip="Zoom in"
      on.click={camera.zoom(1.25)}
    >
      <Icon name={icons.plus}/>
    </button>
    <button
      class="ghost icon small"
      aria-label="Show everything"
      data-tip="Show everything"
      on.click={camera.fit()}
    >
      <Icon name={icons.maximize}/>
    </button>
  </div>
}
