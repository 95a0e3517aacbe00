// Opens the built page in a real Chromium, for the scripts beside this file.
import assert from "node:assert/strict"
import { spawn } from "node:child_process"
import { once } from "node:events"
import { mkdtemp, readFile, rm } from "node:fs/promises"
import { createServer } from "node:http"
import { tmpdir } from "node:os"
import { extname, join } from "node:path"
import { setTimeout as sleep } from "node:timers/promises"

const types = { ".html": "text/html", ".js": "text/javascript", ".css": "text/css" }

// `prepare` runs in the page, before its own script.
export async function openPage(moreFlags, prepare) {
  const server = createServer(async (request, response) => {
    const path = new URL(request.url, "http://site").pathname.replace(/\/$/, "/index.html")
    const body = await readFile(join(process.env.SITE, path)).catch(() => null)
    response.writeHead(body ? 200 : 404, { "content-type": types[extname(path)] ?? "text/plain" })
    response.end(body)
  })
  await once(server.listen(0, "127.0.0.1"), "listening")

  const profile = await mkdtemp(join(tmpdir(), "jingle-"))
  const flags = [
    "--headless",
    "--mute-audio",
    "--remote-debugging-pipe",
    `--user-data-dir=${profile}`,
    ...moreFlags,
  ]

  // Root can't have Chromium's own sandbox, and tells Stet's page tests so in the same way.
  if (process.env.STET_NO_BROWSER_SANDBOX === "1") flags.push("--no-sandbox")
  const chromium = spawn(process.env.CHROME ?? process.env.CHROME_PATH ?? "chromium", flags, {
    stdio: ["ignore", "ignore", "ignore", "pipe", "pipe"],
    timeout: 600_000,
  })
  const hasExited = once(chromium, "exit")

  // The DevTools protocol, whose messages each end in a zero byte.
  const awaited = []
  let unread = ""
  let sessionId
  chromium.stdio[4].setEncoding("utf8").on("data", (text) => {
    const messages = (unread + text).split("\0")
    unread = messages.pop()
    for (const message of messages.map((json) => JSON.parse(json))) awaited[message.id]?.(message)
  })

  async function send(method, params) {
    const id = awaited.length
    const answer = new Promise((resolve) => awaited.push(resolve))
    chromium.stdio[3].write(`${JSON.stringify({ id, sessionId, method, params })}\0`)
    const { result, error } = await Promise.race([answer, hasExited])
    assert(result, `${method}: ${error?.message ?? "Chromium has gone"}`)
    return result
  }

  async function ask(expression) {
    const options = { expression, returnByValue: true, awaitPromise: true }
    const answer = await send("Runtime.evaluate", options)
    assert(!answer.exceptionDetails, `${expression}: ${answer.result.description}`)
    return answer.result.value
  }

  async function until(expression) {
    const deadline = Date.now() + 60_000
    while (!(await ask(`(async () => Boolean(${expression}))()`))) {
      assert(Date.now() < deadline, `it never came true that ${expression}`)
      await sleep(50)
    }
  }

  async function click(selector) {
    const element = `document.querySelector(${JSON.stringify(selector)})`
    await until(element)
    const box = await ask(`${element}.getBoundingClientRect().toJSON()`)
    const [x, y] = [box.x + box.width / 2, box.y + box.height / 2]
    for (const type of ["mousePressed", "mouseReleased"]) {
      await send("Input.dispatchMouseEvent", { type, x, y, button: "left", clickCount: 1 })
    }
  }

  async function close() {
    chromium.kill()
    await hasExited
    server.close()
    await rm(profile, { recursive: true, force: true, maxRetries: 10 })
  }

  try {
    const { targetId } = await send("Target.createTarget", { url: "about:blank" })
    sessionId = (await send("Target.attachToTarget", { targetId, flatten: true })).sessionId
    await send("Page.enable")

    // The page's content policy would refuse what `prepare` adds.
    await send("Page.setBypassCSP", { enabled: true })
    await send("Page.addScriptToEvaluateOnNewDocument", { source: `(${prepare})()` })
    await send("Page.navigate", { url: `http://127.0.0.1:${server.address().port}/` })
  } catch (error) {
    await close()
    throw error
  }

  return { send, ask, until, click, close }
}
