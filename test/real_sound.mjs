#!/usr/bin/env node
// Plays the built page in real time, and checks that what reaches the speakers has the pitch that
// the page shows. A page test can't, since its clock is simulated and the audio thread's isn't.
import { setTimeout as sleep } from "node:timers/promises"
import { listenTo, sounds } from "./support/ear.mjs"

await listenTo(async ({ run, key, look, expect }) => {
  await expect("the page to open", now => now.shown.length === 8)
  await key("keyDown", "r", "KeyR")
  await key("keyDown", " ", "Space")
  await expect("a drone that leans on the second overtone", now => sounds(now, 490))
  await key("keyUp", " ", "Space")
  await expect("silence after the key is let go", now => now.decibels < -80)

  await key("keyDown", "r", "KeyR")
  await key("keyDown", "d", "KeyD")
  await expect("a hoot that has sunk with the hollow", now => now.hz < 275 && sounds(now, now.shown[1]))
  await key("keyDown", "r", "KeyR")
  await sleep(300)
  const rested = (await look()).shown[1]
  await key("keyDown", "n", "KeyN")
  await key("keyUp", "d", "KeyD")
  await key("keyDown", "p", "KeyP")
  await expect("silence while the grove is paused", now => now.decibels < -80)
  await key("keyDown", "p", "KeyP")
  await expect("the rested trunk to repeat its hoot", now => sounds(now, rested))

  // A tab that's hidden gets no more frames, and the sound mustn't need one in order to stop.
  await key("keyDown", "p", "KeyP")
  await key("keyDown", "f", "KeyF")
  await expect("a high hoot on the new trunk", now => sounds(now, now.shown[2]))
  await run(() => { window.requestAnimationFrame = () => 0 })
  await sleep(300)
  await run(() => dispatchEvent(new Event("blur")))
  await expect("silence once the player has gone away", now => now.decibels < -80)
})
