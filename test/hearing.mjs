#!/usr/bin/env node
// Listens to the built page in Chromium. A page test's Speaker is a fake, so only this hears what
// Web Audio makes of the tones. Times are on the audio's own clock, so a slow machine is no matter.
import assert from "node:assert/strict"
import { openPage } from "./chromium.mjs"

// The humming peaks at about 0.18, of a possible 1.
const audible = 0.05
const silent = 0.0001

// Runs in the page, before its own script. Whatever is sent to the loudspeaker goes to an ear,
// which notes the peak of every few milliseconds.
function eavesdrop() {
  const ear = `registerProcessor("ear", class extends AudioWorkletProcessor {
    process([[samples = []]]) {
      this.port.postMessage([currentTime, Math.max(0, ...samples.map(Math.abs))])
      return true
    }
  })`
  const peaks = []
  let context
  window.AudioContext = class extends AudioContext {
    #inlet = new GainNode(this)
    get destination() { return this.#inlet }

    constructor(options) {
      super(options)
      context = this
      const address = URL.createObjectURL(new Blob([ear], { type: "text/javascript" }))
      this.audioWorklet.addModule(address).then(() => {
        const node = new AudioWorkletNode(this, "ear")
        node.port.onmessage = ({ data }) => peaks.push(data)
        this.#inlet.connect(node).connect(super.destination)
      })
    }
  }

  window.audioTime = () => context.currentTime
  window.heardUntil = () => peaks.at(-1)?.[0] ?? -1
  window.peaksBetween = (from, to) =>
    peaks.filter(([time]) => from <= time && time <= to).map(([, peak]) => peak)
  addEventListener("keydown", () => (window.pressedAt = context.currentTime), true)
}

const flags = ["--autoplay-policy=document-user-activation-required", "--window-size=800,600"]
const { send, ask, until, click, close } = await openPage(flags, eavesdrop)

// Returns when it was pressed.
async function pressM() {
  for (const type of ["keyDown", "keyUp"]) {
    await send("Input.dispatchKeyEvent", { type, key: "m", code: "KeyM" })
  }

  return ask("pressedAt")
}

async function peakBetween(from, to) {
  await until(`heardUntil() >= ${to}`)
  return Math.max(...(await ask(`peaksBetween(${from}, ${to})`)))
}

try {
  await click(".story")
  await until("heardUntil() >= 0")
  const woken = await ask("audioTime()")
  assert((await peakBetween(woken, woken + 4)) > audible, "the humming can't be heard at the depot")

  await click(".primary")
  await click("[aria-label='Skip to the terminus']")
  await until("document.querySelector('.terminus')")
  const arrived = await ask("audioTime()")
  assert((await peakBetween(arrived + 1.5, arrived + 2)) > audible, "the terminus is silent")

  // The organ's last note would have begun by the end of this, so only humming can follow it.
  const muted = await pressM()
  const ringing = await peakBetween(muted + 0.25, muted + 3)
  assert(ringing < silent, `a quarter of a second after M, the sound still peaks at ${ringing}`)

  const unmuted = await pressM()
  assert((await peakBetween(unmuted, unmuted + 4)) > audible, "the humming doesn't come back")
} finally {
  await close()
}
