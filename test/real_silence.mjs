#!/usr/bin/env node
// A browser that can never make the sound has nothing to wait for, so its termites eat in silence.
import { withPage } from "./support/chromium.mjs"

const browsers = {
  "no Web Audio": () => delete window.AudioContext,
  "no https": () => delete BaseAudioContext.prototype.audioWorklet,
}

function observe() {
  const eaten = parseInt(document.querySelector(".eaten")?.textContent)
  return { eaten, hint: document.querySelector(".hint")?.textContent }
}

for (const [name, prepare] of Object.entries(browsers)) {
  await withPage({ prepare, observe }, async ({ send, expect }) => {
    await send("Emulation.setTouchEmulationEnabled", { enabled: true })
    await expect("the page to open", now => now.eaten === 0)
    await send("Input.dispatchTouchEvent", { type: "touchStart", touchPoints: [{ x: 170, y: 200 }] })
    await expect(`tiles to fall with ${name}`, now => now.eaten > 5 && now.hint.startsWith("This browser can't"))
  })
}
