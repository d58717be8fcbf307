#!/usr/bin/env node
// Leaves a tab sounding, resumes in a second, uses a third, and goes Back in the first. A page test
// has no cache from which a page is restored as it was left.
import { setTimeout as sleep } from "node:timers/promises"
import { isSilent, isSounding, listenTo } from "./support/ear.mjs"

await listenTo(async ({ send, run, expect, openTab, keyDown, keyUp, press, click }) => {
  const offers = word => run(`() => read.offers("${word}")`)

  await expect("the page to open", now => now.widths?.length === 1)
  for (const trees of [2, 3, 4]) {
    await press("r")
    await keyDown("d")
    await press("n")
    await keyUp("d")
    await expect(`${trees} trees`, now => now.widths.length === trees)
  }
  await expect("A to sound", isSounding)
  await run(() => { window.isAsItWasLeft = true; location.href = "/elsewhere.html" })
  await sleep(1000)

  const toA = await openTab()
  await expect("B to open", now => now.shown.length === 8)
  await press("p")
  await expect("B to sound", isSounding)

  const toB = await openTab()
  await expect("C to open", now => now.shown.length === 8)
  await click(".roster li:nth-child(2) .name")
  await sleep(500)

  await toA()
  const { entries, currentIndex } = await send("Page.getNavigationHistory")
  await send("Page.navigateToHistoryEntry", { entryId: entries[currentIndex - 1].id })
  await sleep(2000)
  if (!await run(() => window.isAsItWasLeft)) throw Error("the browser didn't restore A")
  if (!await offers("Resume")) throw Error("A isn't paused, two seconds after Back")
  await expect("A to be silent", isSilent)
  await toB()
  if (!await offers("Pause")) throw Error("B has been paused")
  await expect("B to go on sounding", isSounding)

  await toA()
  await press("p")
  await expect("A to sound again", isSounding)
  await toB()
  await expect("B to be silent", isSilent)
})
