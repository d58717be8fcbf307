#!/usr/bin/env node
// Presses every key as several keyboards send it, which a page test can't.
import { withPage } from "./support/chromium.mjs"

// What each keyboard types for the page's seven letters, and where those keys are.
const letters = "ASDFRNP"
const keyboards = {
  "English": { typed: "asdfrnp" },
  "Caps Lock": { typed: "ASDFRNP" },
  "Shift": { typed: "ASDFRNP", modifiers: 8 },
  "Dvorak": { typed: "asdfrnp", codes: ["KeyA", "Semicolon", "KeyH", "KeyY", "KeyO", "KeyL", "KeyR"] },
  "Russian": { typed: "фывактз" },
  "Greek": { typed: "ασδφρνπ" },
}

function observe() {
  return {
    lit: read.litPads(),
    isResting: document.querySelector("[aria-current=true] [aria-label^=Rest]")?.ariaPressed === "true",
    trees: read.treeCount(),
    isPaused: read.offers("Resume"),
  }
}

await withPage({ observe }, async ({ look, expect, keyDown, keyUp }) => {
  await expect("the page to open", now => now.trees === 1)
  for (const [name, { typed, codes, modifiers }] of Object.entries(keyboards)) {
    async function expectKey(letter, job, isDone) {
      const at = letters.indexOf(letter)
      const event = { key: typed[at], code: codes?.[at] ?? `Key${letter}`, modifiers }
      await keyDown(event)
      await expect(`${letter} to ${job} (${name})`, isDone)
      await keyUp(event)
    }

    const { trees } = await look()
    await expectKey("R", "rest the termites", now => now.isResting)
    for (const letter of "ASDF") await expectKey(letter, "play", now => now.lit === letter)
    await expectKey("N", "begin another tree", now => now.trees === trees + 1 && !now.isPaused)
    await expectKey("P", "pause", now => now.isPaused)
  }
})
