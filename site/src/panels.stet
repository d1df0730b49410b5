// The figures and buttons that float over the lawn.
import icons { Icon }
import ./rules/ledger { Tally }
import ./stage

// Every milligram is shown, so that the figures can be seen to add up.
fn grams(milligrams: Int) -> Text {
  "{(milligrams / 1000).with_commas()}.{(milligrams % 1000).zero_pad(3)} g"
}

expect grams(1_234_056) == "1,234.056 g"

pub view Balance(tally: Tally) {
  live whole = F64(max(tally.fallen, 1)) / 100.0

  <aside class="balance" aria-label="Where the leaves are">
    <div class="shares" aria-hidden="true">
      <span class="surface" style.width="{F64(tally.surface) / @whole}%"></span>
      <span class="underground" style.width="{F64(tally.underground) / @whole}%"></span>
      <span class="castings" style.width="{F64(tally.castings) / @whole}%"></span>
    </div>
    <dl>
      <div class="surface"><dt>"On the surface"</dt><dd>{grams(tally.surface)}</dd></div>
      <div class="underground"><dt>"Underground"</dt><dd>{grams(tally.underground)}</dd></div>
      <div class="castings"><dt>"In castings"</dt><dd>{grams(tally.castings)}</dd></div>
      <div class="fallen"><dt>"All that fell"</dt><dd>{grams(tally.fallen)}</dd></div>
    </dl>
  </aside>
}

pub view Controls() {
  <div class="controls glass">
    <button
      class="ghost"
      aria-pressed={stage.pace == :hurried}
      on.click={stage.toggle_pace(:hurried)}
    >
      <Icon name={icons.fast_forward}/><span>"Hurry"</span>
    </button>
    <button
      class="ghost"
      aria-pressed={stage.pace == :paused}
      on.click={stage.toggle_pace(:paused)}
    >
      <Icon name={icons.pause}/><span>"Pause"</span>
    </button>
  </div>
}
