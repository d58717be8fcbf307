// Serves the built site, and drives it in a real Chromium through the DevTools protocol.
import { spawn, spawnSync } from "node:child_process"
import { once } from "node:events"
import { mkdtempSync, readFile, rmSync } from "node:fs"
import { createServer } from "node:http"
import { tmpdir } from "node:os"
import { extname, join } from "node:path"

const contentTypes = { ".html": "text/html", ".js": "text/javascript", ".css": "text/css" }

export function findChromium() {
  const names = [process.env.CHROME, process.env.CHROME_PATH, "chromium", "google-chrome"]
  return names.find(name => name && spawnSync(name, ["--version"]).status === 0)
}

async function serve(folder) {
  const server = createServer((request, response) => {
    const file = join(folder, request.url === "/" ? "index.html" : join("/", request.url))
    readFile(file, (error, body) => {
      const type = contentTypes[extname(file)] ?? "application/octet-stream"
      response.writeHead(error ? 404 : 200, { "content-type": type }).end(body)
    })
  })
  await once(server.listen(0, "127.0.0.1"), "listening")
  return server
}

function connect(browser) {
  const waiting = new Map()
  let unread = ""
  browser.stdio[4].setEncoding("utf8").on("data", text => {
    const messages = (unread + text).split("\0")
    unread = messages.pop()
    for (const reply of messages.map(message => JSON.parse(message))) waiting.get(reply.id)?.(reply)
  })
  return (method, params = {}, sessionId) => new Promise((resolve, reject) => {
    const id = waiting.size + 1
    waiting.set(id, ({ error, result }) => error ? reject(Error(error.message)) : resolve(result))
    browser.stdio[3].write(JSON.stringify({ id, method, params, sessionId }) + "\0")
  })
}

// `prepare` runs in the page before the page's own script does.
export async function withPage(chromium, folder, prepare, use) {
  const server = await serve(folder)
  const profile = mkdtempSync(join(tmpdir(), "hollowing-tree-"))
  const flags = ["--headless", "--no-sandbox", "--mute-audio", "--remote-debugging-pipe"]
  const browser = spawn(chromium, [...flags, `--user-data-dir=${profile}`], {
    stdio: ["ignore", "ignore", "ignore", "pipe", "pipe"],
    timeout: 180_000,
  })
  const exited = once(browser, "exit")
  try {
    const call = connect(browser)
    const { targetId } = await call("Target.createTarget", { url: "about:blank" })
    const { sessionId } = await call("Target.attachToTarget", { targetId, flatten: true })
    const send = (method, params) => call(method, params, sessionId)
    const run = async code => {
      const request = { expression: `(${code})()`, returnByValue: true, awaitPromise: true }
      return (await send("Runtime.evaluate", request)).result.value
    }
    await send("Page.enable")
    await send("Page.addScriptToEvaluateOnNewDocument", { source: `(${prepare})()` })
    await send("Page.navigate", { url: `http://127.0.0.1:${server.address().port}/` })
    await use({ send, run })
  } finally {
    browser.kill()
    await exited
    server.close()
    rmSync(profile, { recursive: true, force: true, maxRetries: 10 })
  }
}
