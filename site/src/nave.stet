// The hall where the kept roses are shown.
import icons { Icon }
import ./journey
import ./keeping
import ./narration
import ./rules/nave { KeptRose }

pub view RosesButton() {
  <button id="roses" aria-disabled={not journey.can_leave} on.click={journey.open_nave()}>
    <Icon name={icons.church}/>"Roses"
  </button>
}

pub view BackButton() {
  <button on.click={journey.go_back()}><Icon name={icons.arrow_left}/>"Back"</button>
}

pub view Nave() {
  <section class="nave" aria-label="The nave" tabindex="-1" autofocus>
    <header class="buttons"><h2>"The nave"</h2><BackButton/></header>
    <p class="hint" role="status">{narration.nave(keeping.kept, keeping.unstored)}</p>
    <ul>
      for rose in keeping.kept.roses { <Bay rose={rose}/> }
    </ul>
  </section>
}

view Bay(rose: KeptRose) {
  <li>
    <span class="plaque"><b>"Rose {rose.number}"</b>" {rose.lineage.versions.size} versions"</span>
  </li>
}
