#!/usr/bin/env node
// Holds the right mouse button on the picture and on a pad, which a page test can't.
import { setTimeout as sleep } from "node:timers/promises"
import { withPage } from "./support/chromium.mjs"

function observe() {
  return {
    lit: [...document.querySelectorAll(".pad[aria-pressed=true] kbd")].map(cap => cap.textContent).join(),
    eaten: parseInt(document.querySelector(".eaten")?.textContent),
  }
}

await withPage({ observe }, async ({ send, run, expect }) => {
  async function holdButton(button, selector, meanwhile) {
    const spot = await run(`() => {
      const { x, y, width, height } = document.querySelector("${selector}").getBoundingClientRect()
      return { x: x + width / 2, y: y + height / 2 }
    }`)
    await send("Input.dispatchMouseEvent", { type: "mousePressed", button, clickCount: 1, ...spot })
    await meanwhile()
    await send("Input.dispatchMouseEvent", { type: "mouseReleased", button, clickCount: 1, ...spot })
  }

  await send("Emulation.setDeviceMetricsOverride", { width: 1366, height: 768, deviceScaleFactor: 1, mobile: false })
  await expect("the page to open", now => now.eaten === 0)
  const targets = [[".stage", "Space"], ["[aria-label=Hoot]", "D"]]
  for (const [selector] of targets) {
    await holdButton("right", selector, async () => {
      await sleep(3000)
      await expect(`the right button to play nothing on ${selector}`, now => !now.lit && now.eaten === 0)
    })
  }

  // So those presses did land on something that plays.
  for (const [selector, cap] of targets) {
    await holdButton("left", selector, () => expect(`the left button to play on ${selector}`, now => now.lit === cap))
  }
})
