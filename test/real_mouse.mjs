#!/usr/bin/env node
// Holds the right mouse button on the picture and on a pad, which a page test can't.
import { setTimeout as sleep } from "node:timers/promises"
import { withPage } from "./support/chromium.mjs"

const observe = () => ({ lit: read.litPads(), eaten: read.tilesEaten() })

await withPage({ observe }, async ({ send, expect, middleOf, resize }) => {
  async function holdButton(button, selector, meanwhile) {
    const spot = await middleOf(selector)
    await send("Input.dispatchMouseEvent", { type: "mousePressed", button, clickCount: 1, ...spot })
    await meanwhile()
    await send("Input.dispatchMouseEvent", { type: "mouseReleased", button, clickCount: 1, ...spot })
  }

  await resize(1366, 768)
  await expect("the page to open", now => now.eaten === 0)
  const targets = [[".stage", "Space"], ["[aria-label=Hoot]", "D"]]
  for (const [selector] of targets) {
    await holdButton("right", selector, async () => {
      await sleep(3000)
      await expect(`the right button to play nothing on ${selector}`, now => !now.lit && now.eaten === 0)
    })
  }

  // So those presses did land on something that plays.
  for (const [selector, cap] of targets) {
    await holdButton("left", selector, () => expect(`the left button to play on ${selector}`, now => now.lit === cap))
  }
})
