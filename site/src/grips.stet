// Whatever is holding the sun still against the corners.
import browser
import ./trail

pub type Grip = picture(pointer: Int) | slider(pointer: Int) | key(code: Text)

var held = Set<Grip>()

pub live is_sun_held = not @held.is_empty()

// Nobody can be holding a slider that isn't on the screen.
tested claim if trail.screen != :bus { not @held.any(grip => grip is :slider(_)) }

pub fn has(grip: Grip) -> Bool { @held.has(grip) }
pub fn hold(grip: Grip) { @held.add(grip) }
pub fn release(grip: Grip) { _ = @held.swap_remove(grip) }
pub fn release_slider() { @held.retain(grip => grip is not :slider(_)) }
pub fn release_all() { @held.clear() }

// The page is never told of a key or a button that's let go in another window, or over one of the
// browser's menus.
task loosen {
  window.on_pointermove(event => {
    if event.buttons != 0 { return }
    release(:picture(event.pointer_id))
    release(:slider(event.pointer_id))
  }, capture: true)

  loop {
    await Window.wait_for(["blur", "visibilitychange"])
    release_all()
  }
}
