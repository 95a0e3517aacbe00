// The hall where the kept roses are shown.
import icons { Icon }
import widgets/dialog
import ./journey
import ./keeping
import ./narration
import ./rules/nave { KeptRose }

pub view RosesButton() {
  <button id="roses" aria-disabled={not journey.can_leave} on.click={journey.open_nave()}>
    <Icon name={icons.church}/>"Roses"
  </button>
}

pub view BackButton() {
  <button on.click={journey.go_back()}><Icon name={icons.arrow_left}/>"Back"</button>
}

pub view Nave() {
  <section class="nave" aria-label="The nave" tabindex="-1" autofocus>
    <header class="buttons"><h2>"The nave"</h2><BackButton/></header>
    <p class="hint" role="status">{narration.nave(keeping.kept, keeping.unstored)}</p>
    <ul>
      for rose in keeping.kept.roses { <Bay rose={rose}/> }
    </ul>
    <dialog.ConfirmDialog/>
  </section>
}

view Bay(rose: KeptRose) {
  <li>
    <span class="plaque"><b>"Rose {rose.number}"</b>" {rose.lineage.versions.size} versions"</span>
    <button class="link" aria-label="Remove Rose {rose.number}" on.click={ask_to_remove(rose)}>
      "Remove"
    </button>
  </li>
}

action ask_to_remove(rose: KeptRose) {
  skip if running

  is_sure = await dialog.confirm(
    "Remove Rose {rose.number}?",
    detail: "Its {rose.lineage.versions.size} versions will be gone for good.",
    accept: "Remove it",
    decline: "Keep it",
    is_destructive: true,
  )
  if is_sure { keeping.remove(rose) }
}
