// The parts of the panel beside a rose, which the terminus and an opened rose share.
import browser
import icons { Icon }
import extra/tree_view
import ./countdown
import ./journey
import ./narration
import ./on_show
import ./paint/recovery
import ./panes { Panes }
import ./rules/lineage { Lineage }
import ./second_press
import ./trail

// The tree scrolls to its selected row as it appears, and takes a short panel along with it.
pub fn open_at_top(panel: HTMLElement) {
  await next_draw()
  panel.scroll_top = 0
}

// `children` is the heading, and whatever goes beside it.
pub view Header(children: view()) {
  <header>
    <div class="buttons">children()</div>
    <p class="hint">{narration.tally(on_show.lineage)}</p>
  </header>
}

pub view Versions() {
  <Panes/>
  <Caption/>
  <FamilyTree/>
  <p class="hint">"Press a face to hear its version."</p>
}

view Caption() {
  <p class="story" role="status">
    if on_show.featured == 0 and on_show.source is not none {
      <button
        id="source"
        class="link"
        aria-disabled={not journey.can_leave}
        on.click={open_source()}
      >
        {on_show.story}
      </button>
    } else {
      {on_show.story}
    }
  </p>
}

fn open_source() {
  version = on_show.lineage.provenance?.version else return
  trail.go_to_rose(on_show.source else return, version, "source")
}

view FamilyTree() {
  live items = [branch(on_show.lineage, 0)]

  <div
    class="family"
    style.--generations="{on_show.lineage.most_hops() + 1}"
    on.pointerdown={countdown.stay()}
    on.wheel={countdown.stay()}
    on.keydown={countdown.stay()}
  >
    <tree_view.Tree
      items={@items}
      label="Who caught it from whom"
      selected="{on_show.featured}"
      selects_branches={true}
      on.select={if Size.of(value.to_int() else return) is some(number) { trail.pick(number) }}
    />
  </div>
}

fn branch(lineage: Lineage, number: Size) -> tree_view.Item {
  tree_view.Item {
    id: "{number}",
    label: lineage.versions[number].singer.name,
    detail: narration.slip(lineage, number),
    children: lineage.children(number).map(child => branch(lineage, child)),
    starts_open: true,
  }
}

pub view TakeOnButton(...button) {
  if on_show.kept_rose is not none {
    <button
      ...
      aria-disabled={not journey.can_leave}
      on.click={
        second_press.drop_after(event)
        journey.take_on()
      }
    >
      <Icon name={icons.music}/>"Take this one on"
    </button>
  }
}

pub view SaveButton(...button) {
  <button ... on.click={await save_picture()}><Icon name={icons.download}/>"Save the rose"</button>
}

fn save_picture() {
  countdown.stay()
  await until on_show.has_assembled
  canvas = document.element("canvas#picture")
  pen = canvas.get_context("2d") else return
  wanted = copy on_show.lineage
  is_painted = await recovery.until_repainted(pen, () => {
    trail.screen.has_rose() and on_show.lineage == wanted
  })

  if not is_painted { return }
  picture = await canvas.blob("image/png") else return
  Files.download(File([picture], "jingle-rose.png"))
}
