#!/usr/bin/env node
// Chooses a note with a second finger while the first holds the drone, leaves the tree repeating,
// and listens to where it stops.
import { setTimeout as sleep } from "node:timers/promises"
import { isSounding, listenTo } from "./support/ear.mjs"

const fSharp2 = 92.4986

// The loudest pitch is the harmonic that the mouth leans on.
function isInTune(now) {
  const drone = now.hz / Math.round(now.hz / fSharp2)
  return isSounding(now) && Math.abs(1200 * Math.log2(drone / fSharp2)) < 15
}

await listenTo(async ({ look, expect, press, touch, lift, middleOf, resize, addTouchScreen }) => {
  await resize(800, 700)
  await addTouchScreen(2)
  await expect("the page to open", now => now.widths?.length === 1)
  await press("ArrowRight")
  const pad = { ...await middleOf(".pad"), id: 0 }
  const note = { ...await middleOf(".notes button:nth-of-type(2)"), id: 1 }

  await touch(pad)
  await touch(pad, note)
  await lift(note)
  await expect("a second finger to choose F♯2", now => now.stop === "to F♯2")
  await sleep(3000)
  await press("n")
  await lift()
  await expect("a second tree", now => now.widths.length === 2)
  await expect("the first to stop, and sound its note", now => now.stop === "at F♯2" && isInTune(now))

  await sleep(500)
  const hollow = String((await look()).widths[0])
  await sleep(8000)
  await expect("it to stay there", now => String(now.widths[0]) === hollow && isInTune(now))
})
