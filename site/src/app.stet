// The page: the lawn's canvas, and the words and buttons over it.
import ./hands { LawnCanvas }
import ./panels { Balance, Controls, Hint, Population }
import ./stage

view Page() {
  <main class="dark" on.keydown={hands.press_key(event)}>
    <LawnCanvas/>
    <header class="glass">
      <h1>"The Lawn Clears Itself"</h1>
      <Balance tally={stage.tally}/>
      <Population census={stage.census}/>
    </header>
    <footer>
      if stage.caption is some(caption) { <p class="caption glass">{caption}</p> }
      <Hint/>
      <Controls/>
    </footer>
    if stage.has_gpu == false { <p class="no-gpu" role="alert">"This page needs WebGPU."</p> }
  </main>
}
