#!/usr/bin/env node
// A browser doesn't report a mouse button that's let go over one of its own menus. The mouse just
// comes back with no button down, which no page test can imitate.
import { openPage } from "./chromium.mjs"

const { send, ask, until, close } = await openPage(["--window-size=800,600"], () => {})
const isHeld = "document.querySelector('#picture').classList.contains('holding')"

try {
  for (const target of ["input", "#picture"].map((it) => `document.querySelector("${it}")`)) {
    await until(target)
    const box = await ask(`${target}.getBoundingClientRect().toJSON()`)
    const [x, y] = [box.x + box.width / 2, box.y + 10]
    await send("Input.dispatchMouseEvent", { type: "mousePressed", x, y, button: "left" })
    await send("Input.dispatchMouseEvent", { type: "mouseMoved", x: x + 5, y, button: "left" })
    await until(isHeld)
    await send("Input.dispatchMouseEvent", { type: "mouseMoved", x: 5, y: 5 })
    await until(`!${isHeld}`)
  }
} finally {
  await close()
}
