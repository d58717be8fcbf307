#!/usr/bin/env node
// Kills the browser after each kind of thing that a player makes, and expects the same grove back.
// Chromium may take a minute to put local storage on disk, which a page test can't show.
import { setTimeout as sleep } from "node:timers/promises"
import { isDeepStrictEqual } from "node:util"
import { withPage } from "./support/chromium.mjs"

function observe() {
  const rows = [...document.querySelectorAll(".roster li")].map(row => ({
    text: row.textContent,
    isFront: row.ariaCurrent,
    switches: [...row.querySelectorAll("[aria-pressed]")].map(button => button.ariaPressed),
  }))
  const phrases = read.savedTrees()?.map(tree => tree.phrase)
  return { rows, phrases, eaten: read.tilesEaten() }
}

function fillLocalStorage() {
  for (let size = 1 << 23; size > 0; size >>= 1) {
    try {
      localStorage.filler = (localStorage.filler ?? "") + "x".repeat(size)
    } catch {}
  }
}

await withPage({ observe }, async ({ run, look, expect, reload, killAndReopen, keyDown, keyUp, press, click }) => {
  async function expectToOutlastCrash(what) {
    await sleep(4000)
    const before = await look()
    await killAndReopen()
    await expect(`${what} to outlast a crash`, now => isDeepStrictEqual(now, before))
  }

  await expect("the page to open", now => now.eaten === 0)
  await press("r")
  await expectToOutlastCrash("a new tree with rested termites")

  await press("r")
  await keyDown("Space")
  await expect("tiles to fall", now => now.eaten > 25)
  await keyUp("Space")
  await expectToOutlastCrash("a hollow and a phrase")

  await press("n")
  await press("p")
  await expect("a second tree", now => now.rows.length === 2)
  await expectToOutlastCrash("a trunk that was left repeating")

  await click(".roster [aria-label^=Fell]")
  await click("dialog .danger")
  await expect("a tree to be felled", now => now.rows.length === 1)
  await expectToOutlastCrash("a felling")

  // The new phrase doesn't fit in local storage, so only the spare copy has these bites.
  await run(fillLocalStorage)
  await keyDown("d")
  await expect("more tiles to fall", now => now.eaten > 3)
  await keyUp("d")
  await sleep(4000)
  const { eaten } = await look()
  await reload()
  await expect("bites to outlast full storage", now => now.eaten === eaten && !now.phrases[0])
})
