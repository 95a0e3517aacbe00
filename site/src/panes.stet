// The featured tune, laid out in a row with its words. At the depot, this is where it's set.
import ./journey
import ./on_show
import ./paint/tint
import ./rules/tune { PaneNumber, lyric, pane_count, syllable }
import ./song
import ./trail

pub view Panes() {
  <div class="panes" role="group" aria-label="The tune: {lyric(on_show.tune)}">
    for at in 0..pane_count { <PaneButton at={at}/> }
  </div>
}

view PaneButton(at: PaneNumber) {
  live pane = on_show.tune[at]
  live color = tint.of(@pane.glass)
  live word = syllable(on_show.tune, at)

  <button
    class="plain pane"
    class.sung={song.sung_pane == at}
    class.misheard={@pane.misheard is not none}
    aria-label="Pane {at + 1}, {@word}: {@pane.glass.name}"
    disabled={trail.screen != :bus or journey.stage != :depot}
    on.click={journey.raise_pane(at, 1)}
    on.keydown.up.prevent={journey.raise_pane(at, 1)}
    on.keydown.down.prevent={journey.raise_pane(at, -1)}
  >
    <span
      class="glass"
      style.background-color="hsl({@color.hue} {@color.saturation}% {@color.lightness}%)"
    >
      {@pane.glass.note}
    </span>
    <span class="word">{@word}</span>
  </button>
}
