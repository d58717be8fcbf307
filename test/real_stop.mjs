#!/usr/bin/env node
// Chooses a note with a second finger while the first holds the drone, leaves the tree repeating,
// and listens to where it stops.
import { setTimeout as sleep } from "node:timers/promises"
import { listenTo } from "./support/ear.mjs"

const fSharp2 = 92.4986

// The loudest pitch is the harmonic that the mouth leans on.
function isInTune({ decibels, hz }) {
  const drone = hz / Math.round(hz / fSharp2)
  return decibels > -55 && Math.abs(1200 * Math.log2(drone / fSharp2)) < 15
}

await listenTo(async ({ send, run, key, look, expect }) => {
  const touch = (type, ...touchPoints) => send("Input.dispatchTouchEvent", { type, touchPoints })

  await send("Emulation.setDeviceMetricsOverride", { width: 800, height: 700, deviceScaleFactor: 1, mobile: false })
  await send("Emulation.setTouchEmulationEnabled", { enabled: true, maxTouchPoints: 2 })
  await expect("the page to open", now => now.widths?.length === 1)
  await key("keyDown", "ArrowRight", "ArrowRight")
  const [pad, note] = await run(() => [".pad", ".notes button:nth-of-type(2)"].map((selector, id) => {
    const { x, y, width, height } = document.querySelector(selector).getBoundingClientRect()
    return { x: x + width / 2, y: y + height / 2, id }
  }))

  await touch("touchStart", pad)
  await touch("touchStart", pad, note)
  await touch("touchEnd", note)
  await expect("a second finger to choose F♯2", now => now.stop === "to F♯2")
  await sleep(3000)
  await key("keyDown", "n", "KeyN")
  await touch("touchEnd")
  await expect("a second tree", now => now.widths.length === 2)
  await expect("the first to stop, and sound its note", now => now.stop === "at F♯2" && isInTune(now))

  await sleep(500)
  const hollow = String((await look()).widths[0])
  await sleep(8000)
  await expect("it to stay there", now => String(now.widths[0]) === hollow && isInTune(now))
})
