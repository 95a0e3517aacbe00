import ./picture { Picture }
import ./sill { Sill }

view Page() {
  <main class="dark">
    <h1 class="sr-only">"The Jingle Takes the Bus"</h1>
    <Picture/>
    <Sill/>
  </main>
}
