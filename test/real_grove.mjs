#!/usr/bin/env node
// Listens to a trunk that repeats at the back while it's eaten, before and after a reload. The page
// shows no overtones for such a trunk, so the pitch to expect is worked out from its saved hollow.
import { setTimeout as sleep } from "node:timers/promises"
import { listenTo, sounds } from "./support/ear.mjs"

// The flow at the lips, for a stack of short pipes that's open at the crown.
function flowAtLips(widths, hz) {
  let [pressure, flow] = [0, 1]
  for (const width of widths.toReversed()) {
    const angle = 2 * Math.PI * hz * (0.875 / 48) * (1 + 0.06 * (width - 2)) / 343
    const [cos, sin, ease] = [Math.cos(angle), Math.sin(angle), Math.sqrt(width)]
    ;[pressure, flow] = [pressure * cos + flow * sin / ease, flow * cos - pressure * sin * ease]
  }
  return flow
}

// A hoot is the second pitch at which no air flows there.
function hootOf(widths) {
  let hz = 1
  while (flowAtLips(widths, hz) > 0) hz += 0.1
  while (flowAtLips(widths, hz) <= 0) hz += 0.1
  return hz
}

await listenTo(async ({ look, expect, reload, keyDown, keyUp, press, click }) => {
  const backHoot = now => hootOf(now.widths[0])
  const followsHollow = now => sounds(now, backHoot(now))
  const restOrWake = () => click(".roster [aria-label^=Rest]")

  // Each drop is three times what `sounds` allows, so a voice that was left behind can't pass.
  async function expectToSink(what) {
    const before = backHoot(await look())
    await expect(what, now => backHoot(now) < before - 12 && followsHollow(now))
  }

  await expect("the page to open", now => now.widths?.length === 1)
  await keyDown("d")
  await expect("a hoot", followsHollow)
  await press("n")
  await keyUp("d")
  await expect("a second tree", now => now.widths.length === 2)
  await expectToSink("the hoot at the back to sink with its hollow")
  await expectToSink("it to go on sinking")

  await restOrWake()
  await sleep(300)
  await reload()
  await expect("the grove to open again, in silence", now => now.shown.length === 8 && !now.decibels)
  const rested = backHoot(await look())
  await press("p")
  await expect("the reloaded trunk to hoot as its hollow does", followsHollow)
  await sleep(3000)
  await expect("it to keep that voice", now => backHoot(now) === rested && followsHollow(now))

  await restOrWake()
  await expectToSink("it to sink again once it's woken")
  await expect("the front trunk to be as it grew", now => now.shown[1] === 294)
})
