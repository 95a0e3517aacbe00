// The featured tune, laid out in a row with its words. At the depot, this is where it's set.
import ./journey
import ./paint/tint
import ./rules/tune { PaneNumber, lyric, pane_count, syllable }
import ./song

pub view Panes() {
  <div class="panes" role="group" aria-label="The tune: {lyric(journey.featured_tune)}">
    for at in 0..pane_count { <PaneButton at={at}/> }
  </div>
}

view PaneButton(at: PaneNumber) {
  live pane = journey.featured_tune[at]
  live color = tint.of(@pane.glass)
  live word = syllable(journey.featured_tune, at)

  <button
    class="plain pane"
    class.sung={song.sung_pane == at}
    class.misheard={@pane.misheard is not none}
    aria-label="Pane {at + 1}, {@word}: {@pane.glass.name}"
    disabled={journey.stage != :depot or journey.is_away}
    on.click={journey.raise_pane(at, 1)}
    on.keydown.up.prevent={journey.raise_pane(at, 1)}
    on.keydown.down.prevent={journey.raise_pane(at, -1)}
  >
    <span
      class="glass"
      style.background-color="hsl({@color.hue} {@color.saturation}% {@color.lightness}%)"
    >
      {@pane.glass.note}
    </span>
    <span class="word">{@word}</span>
  </button>
}
