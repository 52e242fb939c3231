import ./canvas/canvas { Canvas }
import ./example

view Page() {
  <main class="app"><Canvas sketch={example.shop()}/></main>
}
