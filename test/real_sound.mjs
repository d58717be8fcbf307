#!/usr/bin/env node
// Plays the built page in real time, and checks that what reaches the speakers has the pitch that
// the page shows. A page test can't, since its clock is simulated and the audio thread's isn't.
import { writeFileSync } from "node:fs"
import { setTimeout as sleep } from "node:timers/promises"
import { findChromium, withPage } from "./support/chromium.mjs"

// This and `observe` run in the page.
function tapSpeakers() {
  const connect = AudioNode.prototype.connect
  AudioNode.prototype.connect = function (target) {
    if (target instanceof AudioDestinationNode) {
      window.ear = new AnalyserNode(this.context, { fftSize: 16384, smoothingTimeConstant: 0 })
      connect.call(this, window.ear)
    }
    return connect.call(this, target)
  }
}

function observe() {
  const shown = [...document.querySelectorAll(".ladder small")].map(hz => parseInt(hz.textContent))
  if (!window.ear) return { shown }
  const levels = new Float32Array(ear.frequencyBinCount)
  ear.getFloatFrequencyData(levels)
  const decibels = Math.max(...levels, -200)
  return { shown, decibels, hz: levels.indexOf(decibels) * ear.context.sampleRate / ear.fftSize }
}

const sounds = (now, hz) => now.decibels > -55 && Math.abs(now.hz - hz) < 4

async function play({ send, run }) {
  const key = (type, key, code) => send("Input.dispatchKeyEvent", { type, key, code })
  async function expect(what, holds) {
    const deadline = Date.now() + 45_000
    for (let now; !(now = await run(observe)) || !holds(now); await sleep(100)) {
      if (Date.now() > deadline) throw Error(`expected ${what}, but found ${JSON.stringify(now)}`)
    }
    console.log(`ok: ${what}`)
  }

  await expect("the page to open", now => now.shown.length === 8)
  await key("keyDown", "r", "KeyR")
  await key("keyDown", " ", "Space")
  await expect("a drone that leans on the second overtone", now => sounds(now, 490))
  await key("keyUp", " ", "Space")
  await expect("silence after the key is let go", now => now.decibels < -80)

  await key("keyDown", "r", "KeyR")
  await key("keyDown", "d", "KeyD")
  await expect("a hoot that has sunk with the hollow", now => now.hz < 275 && sounds(now, now.shown[1]))
  await key("keyDown", "r", "KeyR")
  await sleep(300)
  const rested = (await run(observe)).shown[1]
  await key("keyDown", "n", "KeyN")
  await key("keyUp", "d", "KeyD")
  await key("keyDown", "p", "KeyP")
  await expect("silence while the grove is paused", now => now.decibels < -80)
  await key("keyDown", "p", "KeyP")
  await expect("the rested trunk to repeat its hoot", now => sounds(now, rested))

  // A tab that's hidden gets no more frames, and the sound mustn't need one in order to stop.
  await key("keyDown", "p", "KeyP")
  await key("keyDown", "f", "KeyF")
  await expect("a high hoot on the new trunk", now => sounds(now, now.shown[2]))
  await run(() => { window.requestAnimationFrame = () => 0 })
  await sleep(300)
  await run(() => dispatchEvent(new Event("blur")))
  await expect("silence once the player has gone away", now => now.decibels < -80)
}

const chromium = findChromium()
if (chromium) await withPage(chromium, process.env.SITE, tapSpeakers, play)
else writeFileSync(process.env.SKIP_FILE, "There's no Chromium here.")
