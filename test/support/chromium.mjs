// Serves the built site, and drives it in a real Chromium through the DevTools protocol.
import { spawn, spawnSync } from "node:child_process"
import { once } from "node:events"
import { mkdtempSync, readFile, rmSync, writeFileSync } from "node:fs"
import { createServer } from "node:http"
import { tmpdir } from "node:os"
import { extname, join } from "node:path"
import { setTimeout as sleep } from "node:timers/promises"
import { addReaders } from "./in_page.mjs"
import { player } from "./player.mjs"

const contentTypes = { ".html": "text/html", ".js": "text/javascript", ".css": "text/css" }
const usualFlags = ["--headless", "--no-sandbox", "--mute-audio", "--remote-debugging-pipe"]

function findChromium() {
  const names = [process.env.CHROME, process.env.CHROME_PATH, "chromium", "google-chrome"]
  return names.find(name => name && spawnSync(name, ["--version"]).status === 0)
}

async function serve(folder) {
  const server = createServer((request, response) => {
    const file = join(folder, request.url === "/" ? "index.html" : join("/", request.url))
    readFile(file, (error, body) => {
      const type = contentTypes[extname(file)] ?? "application/octet-stream"
      response.writeHead(error ? 404 : 200, { "content-type": type }).end(body)
    })
  })
  await once(server.listen(0, "127.0.0.1"), "listening")
  return server
}

function connect(browser) {
  const waiting = new Map()
  let unread = ""
  browser.stdio[4].setEncoding("utf8").on("data", text => {
    const messages = (unread + text).split("\0")
    unread = messages.pop()
    for (const reply of messages.map(message => JSON.parse(message))) waiting.get(reply.id)?.(reply)
  })
  return (method, params = {}, sessionId) => new Promise((resolve, reject) => {
    const id = waiting.size + 1
    waiting.set(id, ({ error, result }) => error ? reject(Error(error.message)) : resolve(result))
    browser.stdio[3].write(JSON.stringify({ id, method, params, sessionId }) + "\0")
  })
}

async function launch(chromium, flags, address, preparations) {
  // It has a process group of its own, so that all of its processes can be killed at once.
  const browser = spawn(chromium, flags, {
    stdio: ["ignore", "ignore", "ignore", "pipe", "pipe"],
    timeout: 180_000,
    detached: true,
  })
  const exited = once(browser, "exit")
  const call = connect(browser)
  async function openTab() {
    const { targetId } = await call("Target.createTarget", { url: "about:blank" })
    const { sessionId } = await call("Target.attachToTarget", { targetId, flatten: true })
    const send = (method, params) => call(method, params, sessionId)
    await send("Page.enable")
    for (const code of preparations) await send("Page.addScriptToEvaluateOnNewDocument", { source: `(${code})()` })
    await send("Page.navigate", { url: address })
    return send
  }
  return { send: await openTab(), openTab, kill: () => process.kill(-browser.pid, "SIGKILL") && exited }
}

// Each of `prepare` runs in the page before the page's own script does. `observe` runs there for
// each look.
export async function withPage({ prepare = [], observe, flags = [] }, use) {
  const chromium = findChromium()
  if (!chromium) return writeFileSync(process.env.SKIP_FILE, "There's no Chromium here.")
  const server = await serve(process.env.SITE)
  const profile = mkdtempSync(join(tmpdir(), "hollowing-tree-"))
  const start = () => launch(
    chromium,
    [...usualFlags, ...flags, `--user-data-dir=${profile}`],
    `http://127.0.0.1:${server.address().port}/`,
    [addReaders, ...prepare],
  )

  let browser
  const send = (method, params) => browser.send(method, params)
  async function run(code) {
    const request = { expression: `(${code})()`, returnByValue: true, awaitPromise: true }
    return (await send("Runtime.evaluate", request)).result.value
  }
  const look = () => run(observe)
  async function expect(what, holds) {
    const deadline = Date.now() + 45_000
    for (let now; !(now = await look()) || !holds(now); await sleep(100)) {
      if (Date.now() > deadline) throw Error(`expected ${what}, but found ${JSON.stringify(now)}`)
    }
    console.log(`ok: ${what}`)
  }
  // A call that's made just as the old page goes is refused, which only means "not yet".
  async function reload() {
    const openedAt = () => run(() => performance.timeOrigin)
    const before = await openedAt()
    await send("Page.reload")
    for (let tries = 0; await openedAt().catch(() => before) === before; await sleep(100)) {
      if (++tries > 450) throw Error("the page didn't reload")
    }
  }
  async function killAndReopen() {
    await browser.kill()
    browser = await start()
  }

  // Later steps go to the new tab. What's returned goes back to the one before.
  async function openTab() {
    const before = browser.send
    browser.send = await browser.openTab()
    return () => (browser.send = before)("Page.bringToFront")
  }

  try {
    browser = await start()
    await use({ ...player(send, run), send, run, look, expect, reload, killAndReopen, openTab })
  } finally {
    server.close()
    await browser?.kill()
    rmSync(profile, { recursive: true, force: true, maxRetries: 10 })
  }
}
