import ./journey
import ./picture { Picture }

view Page() {
  <main class="dark">
    <h1 class="sr-only">"The Jingle Takes the Bus"</h1>
    <Picture/>
    <section class="sill" aria-label="Controls">
      <button class="primary" on.click={journey.depart()}>"Start the ride"</button>
    </section>
  </main>
}
