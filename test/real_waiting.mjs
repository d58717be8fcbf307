#!/usr/bin/env node
// Counts the tiles that fall while the browser holds the sound back: on a first visit by touch, and
// after interruptions. A page test can't stop the sound.
import { setTimeout as sleep } from "node:timers/promises"
import { isSounding, listenTo } from "./support/ear.mjs"

const asksForTap = now => now.hint?.startsWith("Tap once")
const isHeard = now => isSounding(now) && !asksForTap(now)

await listenTo(async ({ run, expect, press, touch, lift, resize, addTouchScreen }) => {
  const picture = { x: 170, y: 300 }

  // The page saves as it's left, so this is the first tree's count at this moment. It may be at the
  // back, where the readout doesn't show it.
  async function eaten() {
    const { widths, restPresses } = await run(async () => {
      dispatchEvent(new Event("pagehide"))
      await new Promise(done => setTimeout(done))
      return { widths: read.savedWidths()[0], restPresses: read.savedTrees()[0].rest_presses }
    })

    // A page that waited by resting its termites would lose no tiles either, but would have changed
    // the player's switch.
    if (restPresses) throw Error("the rest switch has changed, although nobody pressed it")
    return widths.reduce((sum, width) => sum + width - 2, 0)
  }
  async function expectToLose(fewest, most, when, wait) {
    const before = await eaten()
    await wait()
    const lost = await eaten() - before
    if (!(fewest <= lost && lost <= most)) throw Error(`expected ${fewest} to ${most} tiles to fall ${when}, but ${lost} did`)
    console.log(`ok: ${lost} tiles fell ${when}`)
  }

  // Some 2 or 3 tiles fall each second, so making up ten seconds would take over 20 more.
  const expectUsualPace = bringBack => expectToLose(3, 20, "in four seconds of sound", async () => {
    await bringBack()
    await expect("the drone to be heard", isHeard)
    await sleep(4000)
  })

  await resize(390, 844, { mobile: true })
  await addTouchScreen()
  await expect("the page to open", now => now.widths?.length === 1)
  await expectToLose(0, 0, "on a first touch", async () => {
    await touch(picture)
    await expect("a tap to be asked for", asksForTap)
    await sleep(10_000)
  })
  await expectUsualPace(async () => {
    await lift()
    await touch(picture)
  })

  await press("n")
  await lift()
  await expect("a second tree", now => now.widths.length === 2)
  await run(() => { ear.context.resume = () => new Promise(() => {}); return ear.context.suspend() })
  await expectToLose(0, 0, "at the back, in an interruption", async () => {
    await expect("a tap to be asked for, with no key pressed", asksForTap)
    await sleep(3000)

    // Each key asks for the sound again, in vain.
    for (let i = 0; i < 14; i++) await press("x").then(() => sleep(500))
  })

  // This time it comes back by itself, as it may when a call ends.
  await expectUsualPace(() => run(() => { delete ear.context.resume; ear.context.resume() }))
})
