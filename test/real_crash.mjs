#!/usr/bin/env node
// Kills the browser after each kind of thing that a player makes, and expects the same grove back.
// Chromium may take a minute to put local storage on disk, which a page test can't show.
import { setTimeout as sleep } from "node:timers/promises"
import { isDeepStrictEqual } from "node:util"
import { withPage } from "./support/chromium.mjs"

function observe() {
  const rows = [...document.querySelectorAll(".roster li")].map(row => ({
    text: row.textContent,
    isFront: row.ariaCurrent,
    switches: [...row.querySelectorAll("[aria-pressed]")].map(button => button.ariaPressed),
  }))
  const phrases = JSON.parse(localStorage.grove ?? "{}").trees?.map(tree => tree.phrase)
  return { rows, phrases, eaten: parseInt(document.querySelector(".eaten")?.textContent) }
}

function fillLocalStorage() {
  for (let size = 1 << 23; size > 0; size >>= 1) {
    try {
      localStorage.filler = (localStorage.filler ?? "") + "x".repeat(size)
    } catch {}
  }
}

await withPage({ observe }, async ({ run, key, look, expect, reload, killAndReopen }) => {
  async function expectToOutlastCrash(what) {
    await sleep(4000)
    const before = await look()
    await killAndReopen()
    await expect(`${what} to outlast a crash`, now => isDeepStrictEqual(now, before))
  }

  await expect("the page to open", now => now.eaten === 0)
  await key("keyDown", "r", "KeyR")
  await expectToOutlastCrash("a new tree with rested termites")

  await key("keyDown", "r", "KeyR")
  await key("keyDown", " ", "Space")
  await expect("tiles to fall", now => now.eaten > 25)
  await key("keyUp", " ", "Space")
  await expectToOutlastCrash("a hollow and a phrase")

  await key("keyDown", "n", "KeyN")
  await key("keyDown", "p", "KeyP")
  await expect("a second tree", now => now.rows.length === 2)
  await expectToOutlastCrash("a trunk that was left repeating")

  await run(() => document.querySelector(".roster [aria-label^=Fell]").click())
  await run(() => document.querySelector("dialog .danger").click())
  await expect("a tree to be felled", now => now.rows.length === 1)
  await expectToOutlastCrash("a felling")

  // The new phrase doesn't fit in local storage, so only the spare copy has these bites.
  await run(fillLocalStorage)
  await key("keyDown", "d", "KeyD")
  await expect("more tiles to fall", now => now.eaten > 3)
  await key("keyUp", "d", "KeyD")
  await sleep(4000)
  const { eaten } = await look()
  await reload()
  await expect("bites to outlast full storage", now => now.eaten === eaten && !now.phrases[0])
})
