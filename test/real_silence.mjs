#!/usr/bin/env node
// A browser that can never make the sound has nothing to wait for, so its termites eat in silence.
import { withPage } from "./support/chromium.mjs"

const browsers = {
  "no Web Audio": () => delete window.AudioContext,
  "no https": () => delete BaseAudioContext.prototype.audioWorklet,
}

const observe = () => ({ eaten: read.tilesEaten(), hint: read.hint() })

for (const [name, takeSoundAway] of Object.entries(browsers)) {
  await withPage({ prepare: [takeSoundAway], observe }, async ({ expect, touch, addTouchScreen }) => {
    await addTouchScreen()
    await expect("the page to open", now => now.eaten === 0)
    await touch({ x: 170, y: 200 })
    await expect(`tiles to fall with ${name}`, now => now.eaten > 5 && now.hint.startsWith("This browser can't"))
  })
}
