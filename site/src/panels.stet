// The figures and buttons that float over the lawn.
import icons { Icon }
import ./garden/lawn { Census }
import ./hands { Tool }
import ./rules/ledger { Tally }
import ./stage

// Every milligram is shown, so that the figures can be seen to add up.
fn grams(milligrams: Int) -> Text {
  "{(milligrams / 1000).with_commas()}.{(milligrams % 1000).zero_pad(3)} g"
}

expect grams(1_234_056) == "1,234.056 g"

pub view Balance(tally: Tally) {
  live whole = F64(max(tally.fallen, 1)) / 100.0

  <aside class="balance" aria-label="Where the leaves are">
    <div class="shares" aria-hidden="true">
      <span class="surface" style.width="{F64(tally.surface) / @whole}%"></span>
      <span class="underground" style.width="{F64(tally.underground) / @whole}%"></span>
      <span class="castings" style.width="{F64(tally.castings) / @whole}%"></span>
    </div>
    <dl>
      <div class="surface"><dt>"On the surface"</dt><dd>{grams(tally.surface)}</dd></div>
      <div class="underground"><dt>"Underground"</dt><dd>{grams(tally.underground)}</dd></div>
      <div class="castings"><dt>"In castings"</dt><dd>{grams(tally.castings)}</dd></div>
      <div class="fallen"><dt>"All that fell"</dt><dd>{grams(tally.fallen)}</dd></div>
    </dl>
  </aside>
}

pub view Population(census: Census) {
  <aside class="population" aria-label="How many worms there are">
    <dl>
      <div><dt>"Worms"</dt><dd>{census.worms.with_commas()}</dd></div>
      <div><dt>"Cocoons"</dt><dd>{census.cocoons.with_commas()}</dd></div>
      <div><dt>"Hatched"</dt><dd>{census.hatched.with_commas()}</dd></div>
      <div><dt>"Left"</dt><dd>{census.left.with_commas()}</dd></div>
    </dl>
  </aside>
}

table hint_for(tool: Tool?) -> Str {
  some(:sweep(:scatter)) => "Drag to scatter leaves."
  some(:sweep(:rake))    => "Drag to rake up a pile."
  some(:pull)            => "Drag a leaf to pull it."
  some(:sweep(:walk))    => "Drag to walk over the lawn."
  none                   => "Drag to look around."
}

pub view Hint() {
  <p class="hint glass">
    if stage.is_lawn_full {
      "The lawn can't hold more leaves until the worms have eaten some."
    } else {
      "{hint_for(hands.tool)} Tap to stamp. Scroll or pinch to zoom."
    }
  </p>
}

pub view Controls() {
  // A second finger lets go of a leaf, even if it lands here and not on the lawn.
  <div class="controls glass" on.pointerdown={hands.stop_pulling()}>
    <ToolButton tool={:sweep(:scatter)} icon={icons.leaf} label="Scatter"/>
    <ToolButton tool={:sweep(:rake)} icon={icons.brush_cleaning} label="Rake"/>
    <ToolButton tool={:pull} icon={icons.hand} label="Pull"/>
    <ToolButton tool={:sweep(:walk)} icon={icons.footprints} label="Walk"/>
    <ToolButton tool={none} icon={icons.move} label="Look"/>
    <hr/>
    <IconButton icon={icons.tree_deciduous} label="Shake" on.click={stage.send(:shake_tree)}/>
    <IconButton icon={icons.worm} label="Follow" on.click={stage.send(:follow_a_worm)}/>
    <PaceButton pace={:hurried} icon={icons.fast_forward} label="Hurry"/>
    <PaceButton pace={:paused} icon={icons.pause} label="Pause"/>
  </div>
}

view ToolButton(tool: Tool?, icon: icons.Drawing, label: Str) {
  <IconButton
    icon={icon}
    label={label}
    aria-pressed={hands.tool == tool}
    on.click={hands.pick_up(tool)}
  />
}

view PaceButton(pace: stage.Pace, icon: icons.Drawing, label: Str) {
  <IconButton
    icon={icon}
    label={label}
    aria-pressed={stage.pace == pace}
    on.click={stage.toggle_pace(pace)}
  />
}

// Space presses a button that has the focus, so it mustn't stamp as well.
view IconButton(icon: icons.Drawing, label: Str, ...button) {
  <button class="ghost" on.keydown={if event.key == " " { event.stop_propagation() }} ...>
    <Icon name={icon}/>{label}
  </button>
}
