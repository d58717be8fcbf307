#!/usr/bin/env node
// Plays the built page in real time, and checks that what reaches the speakers has the pitch that
// the page shows. A page test can't, since its clock is simulated and the audio thread's isn't.
import { setTimeout as sleep } from "node:timers/promises"
import { isSilent, listenTo, sounds } from "./support/ear.mjs"

await listenTo(async ({ run, look, expect, keyDown, keyUp, press }) => {
  await expect("the page to open", now => now.shown.length === 8)
  await press("r")
  await keyDown("Space")
  await expect("a drone that leans on the second overtone", now => sounds(now, 490))
  await keyUp("Space")
  await expect("silence after the key is let go", isSilent)

  await press("r")
  await keyDown("d")
  await expect("a hoot that has sunk with the hollow", now => now.hz < 275 && sounds(now, now.shown[1]))
  await press("r")
  await sleep(300)
  const rested = (await look()).shown[1]
  await press("n")
  await keyUp("d")
  await press("p")
  await expect("silence while the grove is paused", isSilent)
  await press("p")
  await expect("the rested trunk to repeat its hoot", now => sounds(now, rested))

  // A tab that's hidden gets no more frames, and the sound mustn't need one in order to stop.
  await press("p")
  await keyDown("f")
  await expect("a high hoot on the new trunk", now => sounds(now, now.shown[2]))
  await run(() => { window.requestAnimationFrame = () => 0 })
  await sleep(300)
  await run(() => dispatchEvent(new Event("blur")))
  await expect("silence once the player has gone away", isSilent)
})
