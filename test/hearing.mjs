#!/usr/bin/env node
// Listens to the built page in Chromium. A page test's Speaker is a fake, so only this hears what
// Web Audio makes of the tones. Times are on the audio's own clock, so a slow machine is no matter.
import assert from "node:assert/strict"
import { spawn } from "node:child_process"
import { once } from "node:events"
import { mkdtemp, readFile, rm } from "node:fs/promises"
import { createServer } from "node:http"
import { tmpdir } from "node:os"
import { extname, join } from "node:path"
import { setTimeout as sleep } from "node:timers/promises"

// The humming peaks at about 0.18, of a possible 1.
const audible = 0.05
const silent = 0.0001

// Runs in the page, before its own script. Whatever is sent to the loudspeaker goes to an ear,
// which notes the peak of every few milliseconds.
function eavesdrop() {
  const ear = `registerProcessor("ear", class extends AudioWorkletProcessor {
    process([[samples = []]]) {
      this.port.postMessage([currentTime, Math.max(0, ...samples.map(Math.abs))])
      return true
    }
  })`
  const peaks = []
  let context
  window.AudioContext = class extends AudioContext {
    #inlet = new GainNode(this)
    get destination() { return this.#inlet }

    constructor(options) {
      super(options)
      context = this
      const address = URL.createObjectURL(new Blob([ear], { type: "text/javascript" }))
      this.audioWorklet.addModule(address).then(() => {
        const node = new AudioWorkletNode(this, "ear")
        node.port.onmessage = ({ data }) => peaks.push(data)
        this.#inlet.connect(node).connect(super.destination)
      })
    }
  }

  window.audioTime = () => context.currentTime
  window.heardUntil = () => peaks.at(-1)?.[0] ?? -1
  window.peaksBetween = (from, to) =>
    peaks.filter(([time]) => from <= time && time <= to).map(([, peak]) => peak)
  addEventListener("keydown", () => (window.pressedAt = context.currentTime))
}

const types = { ".html": "text/html", ".js": "text/javascript", ".css": "text/css" }
const server = createServer(async (request, response) => {
  const path = new URL(request.url, "http://site").pathname.replace(/\/$/, "/index.html")
  const body = await readFile(join(process.env.SITE, path)).catch(() => null)
  response.writeHead(body ? 200 : 404, { "content-type": types[extname(path)] ?? "text/plain" })
  response.end(body)
})
await once(server.listen(0, "127.0.0.1"), "listening")

const profile = await mkdtemp(join(tmpdir(), "hearing-"))
const flags = [
  "--headless",
  "--mute-audio",
  "--autoplay-policy=document-user-activation-required",
  "--remote-debugging-pipe",
  "--window-size=800,600",
  `--user-data-dir=${profile}`,
]

// Root can't have Chromium's own sandbox, and tells Stet's page tests so in the same way.
if (process.env.STET_NO_BROWSER_SANDBOX === "1") flags.push("--no-sandbox")
const chromium = spawn(process.env.CHROME ?? process.env.CHROME_PATH ?? "chromium", flags, {
  stdio: ["ignore", "ignore", "ignore", "pipe", "pipe"],
  timeout: 240_000,
})
const hasExited = once(chromium, "exit")

// The DevTools protocol, whose messages each end in a zero byte.
const awaited = []
let unread = ""
let sessionId
chromium.stdio[4].setEncoding("utf8").on("data", (text) => {
  const messages = (unread + text).split("\0")
  unread = messages.pop()
  for (const message of messages.map((json) => JSON.parse(json))) awaited[message.id]?.(message)
})

async function send(method, params) {
  const id = awaited.length
  const answer = new Promise((resolve) => awaited.push(resolve))
  chromium.stdio[3].write(`${JSON.stringify({ id, sessionId, method, params })}\0`)
  const { result, error } = await Promise.race([answer, hasExited])
  assert(result, `${method}: ${error?.message ?? "Chromium has gone"}`)
  return result
}

async function ask(expression) {
  const answer = await send("Runtime.evaluate", { expression, returnByValue: true })
  assert(!answer.exceptionDetails, `${expression}: ${answer.result.description}`)
  return answer.result.value
}

async function until(expression) {
  const deadline = Date.now() + 60_000
  while (!(await ask(`Boolean(${expression})`))) {
    assert(Date.now() < deadline, `it never came true that ${expression}`)
    await sleep(50)
  }
}

async function click(selector) {
  const element = `document.querySelector(${JSON.stringify(selector)})`
  await until(element)
  const box = await ask(`${element}.getBoundingClientRect().toJSON()`)
  const [x, y] = [box.x + box.width / 2, box.y + box.height / 2]
  for (const type of ["mousePressed", "mouseReleased"]) {
    await send("Input.dispatchMouseEvent", { type, x, y, button: "left", clickCount: 1 })
  }
}

// Returns when it was pressed.
async function pressM() {
  for (const type of ["keyDown", "keyUp"]) {
    await send("Input.dispatchKeyEvent", { type, key: "m", code: "KeyM" })
  }

  return ask("pressedAt")
}

async function peakBetween(from, to) {
  await until(`heardUntil() >= ${to}`)
  return Math.max(...(await ask(`peaksBetween(${from}, ${to})`)))
}

try {
  const { targetId } = await send("Target.createTarget", { url: "about:blank" })
  sessionId = (await send("Target.attachToTarget", { targetId, flatten: true })).sessionId
  await send("Page.enable")

  // The page's content policy would refuse the ear.
  await send("Page.setBypassCSP", { enabled: true })
  await send("Page.addScriptToEvaluateOnNewDocument", { source: `(${eavesdrop})()` })
  await send("Page.navigate", { url: `http://127.0.0.1:${server.address().port}/` })

  await click(".story")
  await until("heardUntil() >= 0")
  const woken = await ask("audioTime()")
  assert((await peakBetween(woken, woken + 4)) > audible, "the humming can't be heard at the depot")

  await click(".primary")
  await click("[aria-label='Skip to the terminus']")
  await until("document.querySelector('.terminus')")
  const arrived = await ask("audioTime()")
  assert((await peakBetween(arrived + 1.5, arrived + 2)) > audible, "the terminus is silent")

  // The organ's last note would have begun by the end of this, so only humming can follow it.
  const muted = await pressM()
  const ringing = await peakBetween(muted + 0.25, muted + 3)
  assert(ringing < silent, `a quarter of a second after M, the sound still peaks at ${ringing}`)

  const unmuted = await pressM()
  assert((await peakBetween(unmuted, unmuted + 4)) > audible, "the humming doesn't come back")
} finally {
  chromium.kill()
  await hasExited
  server.close()
  await rm(profile, { recursive: true, force: true, maxRetries: 10 })
}
