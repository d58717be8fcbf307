#!/usr/bin/env node
// Hides a tab behind another while its tree repeats. The phrase has to go on, and the eating stop.
import { setTimeout as sleep } from "node:timers/promises"
import { isSounding, listenTo } from "./support/ear.mjs"

await listenTo(async ({ send, run, expect, press, click }) => {
  const eaten = () => run(() => read.tilesEaten())
  const isHidden = () => run(() => document.hidden)

  await expect("the page to open", now => now.widths?.length === 1)
  await press("Space", 1000)
  await press("n")
  await click(".roster .name")
  await expect("tiles to fall", now => now.widths[0].filter(width => width > 2).length > 5)

  await send("Target.createTarget", { url: "about:blank" })
  await sleep(500)
  if (!await isHidden()) throw Error("the browser didn't hide the tab")
  const before = await eaten()
  for (const seconds of [5, 10]) {
    await sleep(5000)
    await expect(`the phrase to be heard after ${seconds} seconds`, isSounding)
  }
  if (await eaten() !== before) throw Error("tiles fell while the tab was hidden")

  // Some 2 tiles fall each second, so making up ten seconds would take about 20 more.
  await send("Page.bringToFront")
  await sleep(4000)
  const lost = await eaten() - before
  if (!(3 <= lost && lost <= 20)) throw Error(`expected 3 to 20 tiles to fall once it's shown, but ${lost} did`)
  console.log(`ok: ${lost} tiles fell once it was shown`)
})
