#!/usr/bin/env node
// Restarts Chromium's graphics under the built page, which no page test can do. The page's frames
// get a clock that only this script moves, so a picture has to come back to the very pixel.
import assert from "node:assert/strict"
import { openPage } from "./chromium.mjs"

// Runs in the page, before its own script.
function takeOver() {
  const nextFrame = requestAnimationFrame.bind(window)
  let clock = 0
  window.owedMs = 0
  window.requestAnimationFrame = (callback) => nextFrame(() => callback(clock))
  nextFrame(function tick() {
    const step = Math.min(owedMs, 250)
    owedMs -= step
    clock += step
    nextFrame(tick)
  })

  window.twoFrames = () => new Promise((resolve) => nextFrame(() => nextFrame(resolve)))
  window.$ = (selector) => document.querySelector(selector)

  const digest = async (png) => {
    const bytes = await crypto.subtle.digest("SHA-256", await png.arrayBuffer())
    return btoa(String.fromCharCode(...new Uint8Array(bytes)))
  }
  window.pictures = () => Promise.all([...document.querySelectorAll("canvas")].map(
    (canvas) => new Promise((resolve) => canvas.toBlob((png) => resolve(png ?? new Blob()))),
  ))
  window.look = async () => (await Promise.all((await pictures()).map(digest))).join()

  window.restarts = 0
  addEventListener("contextrestored", ({ target }) => (restarts += target.id === "picture"), true)

  window.saved = []
  URL.createObjectURL = (png) => {
    digest(png).then((it) => saved.push(it))
    return "blob:nothing"
  }
}

// A canvas that's drawn in software is lost just the same, and is far quicker without a real GPU.
const flags = ["--disable-gpu", "--disable-gpu-process-crash-limit", "--window-size=1280,800"]
const { send, ask, until, close } = await openPage(flags, takeOver)

async function pass(ms) {
  await ask(`owedMs = ${ms}`)
  await until("owedMs === 0")
  await ask("twoFrames()")
}

async function press(words) {
  const button = `[...document.querySelectorAll("button")].find((it) => it.innerText.includes("${words}"))`
  await until(button)
  await ask(`${button}.click(), twoFrames()`)
}

async function slideSun(notch) {
  await ask(`$("input").value = ${notch}`)
  await ask(`$("input").dispatchEvent(new Event("input", { bubbles: true }))`)
}

async function restartGraphics() {
  const before = await ask("restarts")
  await send("Browser.crashGpuProcess")
  await until(`restarts > ${before}`)
}

const hasCaught = () => ask(`$(".story").innerText.includes(" caught it from ")`)

// What the screen shows, once each of its canvases has been painted. A blank one makes a small file.
async function note() {
  await until("(await pictures()).every((png) => png.size > 20_000)")
  return ask("look()")
}

const expectAsNoted = (noted) => until(`(await look()) === "${noted}"`)

async function expectSaved(noted) {
  await until("saved.length > 0")
  assert.equal(await ask("saved.pop()"), noted, "the saved picture isn't the rose")
}

try {
  await send("Browser.setDownloadBehavior", { behavior: "deny" })
  await until("window.$?.('#picture')")
  await ask("twoFrames()")
  await pass(500)

  const depot = await note()
  await restartGraphics()
  await expectAsNoted(depot)
  await slideSun(39)
  await pass(1250)
  assert(await hasCaught(), "nobody catches the tune after a restart")

  await press("Skip")
  await pass(7000)
  await press("Roses")
  await pass(500)
  const nave = await note()
  await press("Back")
  await pass(500)
  const terminus = await note()
  await restartGraphics()
  await expectAsNoted(terminus)
  await press("Save the rose")
  await expectSaved(terminus)
  await press("Roses")
  await pass(500)
  await expectAsNoted(nave)
} finally {
  await close()
}
