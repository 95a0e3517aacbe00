#!/usr/bin/env node
// Restarts Chromium's graphics under the built page, which no page test can do. The page's frames
// get a clock that only this script moves, so a picture has to come back to the very pixel.
import assert from "node:assert/strict"
import { openPage } from "./chromium.mjs"

// Runs in the page, before its own script.
function takeOver() {
  const nextFrame = requestAnimationFrame.bind(window)
  let clock = 0
  window.owedMs = 0
  window.requestAnimationFrame = (callback) => nextFrame(() => callback(clock))
  nextFrame(function tick() {
    const step = Math.min(owedMs, 250)
    owedMs -= step
    clock += step
    nextFrame(tick)
  })

  window.twoFrames = () => new Promise((resolve) => nextFrame(() => nextFrame(resolve)))
  window.$ = (selector) => document.querySelector(selector)
  window.button = (words) =>
    [...document.querySelectorAll("button")].find((it) => it.innerText.includes(words))

  const digest = async (png) => {
    const bytes = await crypto.subtle.digest("SHA-256", await png.arrayBuffer())
    return btoa(String.fromCharCode(...new Uint8Array(bytes)))
  }
  window.pictures = () => Promise.all([...document.querySelectorAll("canvas")].map(
    (canvas) => new Promise((resolve) => canvas.toBlob((png) => resolve(png ?? new Blob()))),
  ))
  window.look = async () => (await Promise.all((await pictures()).map(digest))).join()

  window.restarts = 0
  addEventListener("contextrestored", ({ target }) => {
    if (target.id !== "picture") return
    restarts += 1
    owedMs = 0
  }, true)

  // A restart wipes the canvases that aren't on the screen too, and it may wipe only those.
  const pens = []
  const getContext = HTMLCanvasElement.prototype.getContext
  HTMLCanvasElement.prototype.getContext = function (...options) {
    pens.push(getContext.apply(this, options))
    return pens.at(-1)
  }
  window.wipeUnseenCanvases = () => {
    for (const pen of pens.splice(0)) if (!pen.canvas.isConnected) pen.reset()
  }

  URL.createObjectURL = (png) => {
    window.saved = png
    return "blob:nothing"
  }

  const pixelsOf = async (png) => {
    const image = await createImageBitmap(png)
    const pen = new OffscreenCanvas(image.width, image.height).getContext("2d")
    pen.drawImage(image, 0, 0)
    return pen.getImageData(0, 0, image.width, image.height).data
  }

  // The most that any pixel's color differs between the download and the picture, out of 255.
  window.savedDiffersBy = async () => {
    const [ours, theirs] = await Promise.all([(await pictures())[0], saved].map(pixelsOf))
    window.saved = null
    return ours.reduce((most, it, at) => Math.max(most, Math.abs(it - theirs[at])), 0)
  }
}

// A canvas that's drawn in software is lost just the same, and is far quicker without a real GPU.
const flags = ["--disable-gpu", "--disable-gpu-process-crash-limit", "--window-size=1280,800"]
const { send, ask, until, close } = await openPage(flags, takeOver)

async function pass(ms) {
  await ask(`owedMs = ${ms}`)
  await until("owedMs === 0")
  await ask("twoFrames()")
}

async function press(words) {
  await until(`button("${words}")`)
  await ask(`button("${words}").click(), twoFrames()`)
}

async function slideSun(notch) {
  await ask(`$("input").value = ${notch}`)
  await ask(`$("input").dispatchEvent(new Event("input", { bubbles: true }))`)
}

// `meanwhile` is run in the page as soon as the picture is lost. Any time that it has made
// due stops passing once the picture is restored.
async function restartGraphics(meanwhile = "") {
  const before = await ask("restarts")
  await ask(`$("#picture").addEventListener("contextlost", () => {${meanwhile}}, { once: true })`)
  await send("Browser.crashGpuProcess")
  await until(`restarts > ${before}`)
}

const hasCaught = () => ask(`$(".story").innerText.includes(" caught it from ")`)

// What the screen shows, once each of its canvases has been painted. A blank one makes a small file.
async function note() {
  await until("(await pictures()).every((png) => png.size > 20_000)")
  return ask("look()")
}

const expectAsNoted = (noted) => until(`(await look()) === "${noted}"`)

async function expectSaved(noted, leeway) {
  await expectAsNoted(noted)
  await until("window.saved")
  assert((await ask("savedDiffersBy()")) <= leeway, "the saved picture isn't the rose")
}

async function expectToSurviveRestart() {
  await pass(500)
  const noted = await note()
  await restartGraphics()
  await expectAsNoted(noted)
  return noted
}

// The same, for a screen that's out of sight as the graphics restart.
async function expectToSurviveRestartFrom(away, back) {
  for (const button of [away, back]) await press(button)
  const noted = await note()
  await press(away)
  await restartGraphics()
  await press(back)
  await expectAsNoted(noted)
}

// Three quarters of a second of light doesn't pass the tune on, however often it's interrupted.
async function expectFreshSecondAfter(interrupt) {
  await pass(750)
  await interrupt()
  await pass(750)
  assert(!(await hasCaught()), "somebody caught the tune without a whole second of visible light")
}

try {
  await send("Browser.setDownloadBehavior", { behavior: "deny" })
  await until("window.$?.('#picture')")
  await ask("twoFrames()")

  await expectToSurviveRestart()
  await expectToSurviveRestartFrom("Roses", "Back")
  await press("Roses")
  await expectToSurviveRestart()
  await press("Back")
  await pass(500)

  await slideSun(39)
  await expectFreshSecondAfter(() => restartGraphics("owedMs = 60_000"))
  await slideSun(30)
  await pass(500)
  await slideSun(39)
  await expectFreshSecondAfter(() => ask("wipeUnseenCanvases(), twoFrames()"))
  await pass(500)
  assert(await hasCaught(), "nobody catches the tune after a restart")

  await press("Skip")
  await pass(7000)
  await press("Roses")
  await expectToSurviveRestart()
  await expectToSurviveRestartFrom("Back", "Roses")
  await press("Rose 1")
  await expectToSurviveRestart()
  for (const button of ["Back", "Back"]) await press(button)
  await pass(500)
  await expectToSurviveRestartFrom("Roses", "Back")

  const rose = await expectToSurviveRestart()
  await press("Save the rose")
  await expectSaved(rose, 0)

  // This saves the first frame back. A trace of the frame before shows at the wall's seams.
  await restartGraphics(`button("Save the rose").click()`)
  await expectSaved(rose, 4)

  await press("Ride again")
  await press("Start the ride")

  // From here the patch stays off everybody, since a listener would rightly look different after.
  await slideSun(100)
  await expectToSurviveRestart()
} finally {
  await close()
}
