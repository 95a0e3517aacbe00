// The panel beside a kept rose. It's styled as the terminus's is.
import browser
import ./nave { BackButton }
import ./rose_panel { Header, SaveButton, TakeOnButton, Versions }
import ./sound { SoundButton }

pub view OpenedRose(number: Int) {
  <section
    class="terminus"
    aria-label="Rose {number}"
    tabindex="-1"
    autofocus
    on.mount={await rose_panel.open_at_top(element)}
  >
    <Header><h2>"Rose {number}"</h2><BackButton/></Header>
    <Versions/>
    <div class="buttons"><SaveButton class="grows"/><SoundButton/></div>
    <div class="buttons"><TakeOnButton class="primary"/></div>
  </section>
}
