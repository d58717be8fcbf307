#!/usr/bin/env node
// Stops the sound, as a phone does for a call. However the browser then answers, the page has to
// ask for a tap for just as long as it's silent.
import { listenTo, sounds } from "./support/ear.mjs"

const answers = {
  "no answer": () => new Promise(() => {}),
  "a refusal": () => Promise.reject(new DOMException("", "InvalidStateError")),
  "a late refusal": () => new Promise((_, refuse) => setTimeout(refuse, 300, Error("no device"))),
}

await listenTo(async ({ run, expect, keyDown, press }) => {
  const isPlaying = now => sounds(now, 294) && now.hint.startsWith("The termites are resting")
  await expect("the page to open", now => now.shown.length === 8)
  await press("r")
  await keyDown("d")
  await expect("a hoot", isPlaying)
  for (const [name, answer] of Object.entries(answers)) {
    await run(`() => { ear.context.resume = ${answer}; return ear.context.suspend() }`)
    await press("x")
    await expect(`a tap to be asked for after ${name}`, now => now.hint.startsWith("Tap once"))
    await run(() => delete ear.context.resume)
    await press("x")
    await expect("the sound and the usual hint to come back", isPlaying)
  }
})
