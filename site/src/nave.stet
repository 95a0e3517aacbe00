// The hall where the kept roses are shown.
import browser
import icons { Icon }
import widgets/dialog
import ./journey
import ./keeping
import ./narration
import ./paint/lancet
import ./paint/layer { Layer }
import ./paint/recovery
import ./rules/nave { KeptRose }
import ./rules/rose { assemble }
import ./second_press
import ./trail
import ./viewport { Viewport }

// How many of its canvas's pixels there are to one unit of a window.
const scale = 2.0

// How far apart the halves of a double tap can land.
const double_tap_pixels = 40.0

// A rose is slow to lay out, so its window is glazed only once.
var windows = Map<KeptRose, Layer>()

pub view RosesButton() {
  <button id="roses" aria-disabled={not journey.can_leave} on.click={trail.go_to_nave("roses")}>
    <Icon name={icons.church}/>"Roses"
  </button>
}

// The screen before can have its own Back in the same place, where Stet would drop a quick second
// press. `data-allow-double-press` lets each press go back a step, and `drop_after` keeps one that
// lands on the depot from doing anything there.
pub view BackButton() {
  <button
    class="back"
    data-allow-double-press=""
    on.click={
      second_press.drop_after(event, reach: double_tap_pixels)
      trail.go_back()
    }
  >
    <Icon name={icons.arrow_left}/>"Back"
  </button>
}

pub view Nave() {
  live unglazed = keeping.kept.roses.first_where(rose => not @windows.has(rose))

  // Each window waits until a frame has been shown, so that the page answers between them.
  task glaze {
    restart on keeping.kept.roses, @unglazed

    @windows.retain((rose, _) => keeping.kept.roses.has(rose))
    rose = copy @unglazed else return
    _ = await Window.next_frame()
    await sleep(1ms)
    @windows[rose] = lancet.window_of(assemble(rose.lineage), scale)
  }

  <section class="nave" aria-label="The nave" tabindex="-1" autofocus>
    <header class="buttons"><h2>"The nave"</h2><BackButton/></header>
    <p class="hint" role="status">{narration.nave(keeping.kept, keeping.warnings)}</p>
    if keeping.kept.roses.is_empty() { <Glass rose={none}/> }
    <ul>
      for rose in keeping.kept.roses { <Bay rose={rose}/> }
    </ul>
    <dialog.ConfirmDialog/>
  </section>
}

view Bay(rose: KeptRose) {
  live is_pinned = keeping.kept.is_pinned(rose)
  live is_last_place = not @is_pinned and not keeping.kept.can_pin(rose.number)
  live verb = if @is_pinned { "Unpin" } else { "Pin" }

  <li>
    <button
      id="rose-{rose.number}"
      class="plain"
      on.click={trail.go_to_rose(rose, rose.lineage.newest(), "rose-{rose.number}")}
    >
      <Glass rose={copy rose}/>
      if @is_pinned { <Candle/> }
      <span class="plaque">
        <b>"Rose {rose.number}"</b>" {rose.lineage.versions.size} versions"
      </span>
    </button>
    <div class="choices">
      <button
        class="link pin"
        aria-label="{@verb} Rose {rose.number}"
        aria-disabled={@is_last_place}
        aria-describedby={if @is_last_place { "last-place" } else { none }}
        on.click={keeping.set_pinned(rose, not @is_pinned)}
      >
        {@verb}
      </button>
      <button class="link" aria-label="Remove Rose {rose.number}" on.click={ask_to_remove(rose)}>
        "Remove"
      </button>
    </div>
    if @is_last_place {
      <p id="last-place" class="hint">
        "The next rose needs a place. Unpin another to pin this one."
      </p>
    }
  </li>
}

// It's leaded like the window that it stands before.
view Candle() {
  <svg class="candle" viewBox="0 0 24 60" role="img" aria-label="Pinned">
    <path class="brass" d="M2 48 H22 Q21 53 15 54 L19 59 H5 L9 54 Q3 53 2 48 Z"/>
    <path class="wax" d="M7 25 L17 23 V48 H7 Z"/>
    <path class="flame" d="M12 1 C14 8 19 11 18 16 C17 24 7 24 6 16 C5 11 11 8 12 1 Z"/>
    <ellipse class="heart" cx="12" cy="16" rx="2.4" ry="4"/>
  </svg>
}

view Glass(rose: KeptRose?) {
  <canvas
    aria-hidden="true"
    width={lancet.area.width * scale}
    height={lancet.area.height * scale}
    on.mount={await hang(element, rose)}
  ></canvas>
}

fn hang(canvas: HTMLCanvasElement, rose: KeptRose?) {
  await recovery.keep_showing(
    canvas,
    Viewport { area: lancet.area, scale },
    () => await window_for(rose),
    () => if rose is some(kept) { _ = @windows.swap_remove(kept) },
  )
}

fn window_for(rose: KeptRose?) -> Layer {
  kept = rose else return lancet.window_of([], scale)
  await until @windows.has(kept)
  @windows[kept]
}

action ask_to_remove(rose: KeptRose) {
  skip if running

  warning = if keeping.kept.is_pinned(rose) { "It’s pinned. " } else { "" }
  is_sure = await dialog.confirm(
    "Remove Rose {rose.number}?",
    detail: "{warning}Its {rose.lineage.versions.size} versions will be gone for good.",
    accept: "Remove it",
    decline: "Keep it",
    is_destructive: true,
  )
  if is_sure { keeping.remove(rose) }
}
