#!/usr/bin/env node
// Stops the sound, as a phone does for a call, and checks what the page says about it.
import { listenTo, sounds } from "./support/ear.mjs"

await listenTo(async ({ run, key, expect }) => {
  await expect("the page to open", now => now.shown.length === 8)
  await key("keyDown", "r", "KeyR")
  await key("keyDown", "d", "KeyD")
  await expect("a hoot", now => sounds(now, 294))
  await run(() => ear.context.suspend())
  await run(() => { ear.context.resume = () => Promise.reject(new DOMException("", "InvalidStateError")) })
  await key("keyDown", "x", "KeyX")
  await run(() => delete ear.context.resume)
  await key("keyDown", "f", "KeyF")
  await expect("the sound and the usual hint", now => sounds(now, 490) && now.hint.includes("resting"))
})
