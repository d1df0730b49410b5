// The page: the lawn's canvas, and the words and buttons over it.
import browser
import ./stage

view Page() {
  <main class="dark">
    <canvas role="img" aria-label="A lawn at night" on.mount={await stage.play(element)}></canvas>
    <header><h1>"The Lawn Clears Itself"</h1></header>
    if stage.has_gpu == false { <p class="no-gpu" role="alert">"This page needs WebGPU."</p> }
  </main>
}
