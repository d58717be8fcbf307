#!/usr/bin/env node
// Kills the browser after playing, and opens the page again. Chromium may take a minute to put a
// page's local storage on disk, which a page test can't show.
import { setTimeout as sleep } from "node:timers/promises"
import { withPage } from "./support/chromium.mjs"

function observe() {
  return { eaten: parseInt(document.querySelector(".eaten")?.textContent) }
}

await withPage({ observe }, async ({ key, look, expect, killAndReopen }) => {
  await expect("the page to open", now => now.eaten === 0)
  await key("keyDown", " ", "Space")
  await expect("tiles to fall", now => now.eaten > 25)
  await key("keyUp", " ", "Space")
  await sleep(4000)
  const before = await look()
  await killAndReopen()
  await expect(`${before.eaten} tiles to have stayed eaten`, now => now.eaten === before.eaten)
})
