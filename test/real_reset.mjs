#!/usr/bin/env node
// Resets the browser's graphics, which wipes every canvas, and expects the same picture afterward.
import { setTimeout as sleep } from "node:timers/promises"
import { withPage } from "./support/chromium.mjs"

// These draw canvases on a GPU that's made in software, and keep the picture still.
const flags = [
  "--enable-gpu",
  "--enable-gpu-rasterization",
  "--ignore-gpu-blocklist",
  "--use-angle=swiftshader",
  "--force-prefers-reduced-motion",
]

function noteReset() {
  addEventListener("contextrestored", () => { window.wasReset = true }, { capture: true })
}

const observe = () => ({ isOpen: "grove" in localStorage, wasReset: window.wasReset })

await withPage({ prepare: [noteReset], observe, flags }, async ({ send, expect }) => {
  async function stillPicture() {
    for (const shots = []; shots.length < 30; await sleep(1500)) {
      shots.unshift((await send("Page.captureScreenshot")).data)
      if (shots[0] === shots[1] && shots[0] === shots[2]) return shots[0]
    }
    throw Error("the picture never came to rest")
  }

  await expect("the page to open", now => now.isOpen)
  const before = await stillPicture()
  await send("Browser.crashGpuProcess")
  await expect("the graphics to be reset", now => now.wasReset)
  if (await stillPicture() !== before) throw Error("the picture isn't as it was before the reset")
  console.log("ok: the same picture")
})
