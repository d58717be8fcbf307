// Plays the built page in real time, and listens to what reaches the speakers.
import { writeFileSync } from "node:fs"
import { setTimeout as sleep } from "node:timers/promises"
import { findChromium, withPage } from "./chromium.mjs"

// This and `observe` run in the page.
function tapSpeakers() {
  const connect = AudioNode.prototype.connect
  AudioNode.prototype.connect = function (target) {
    if (target instanceof AudioDestinationNode) {
      window.ear = new AnalyserNode(this.context, { fftSize: 16384, smoothingTimeConstant: 0 })
      connect.call(this, window.ear)
    }
    return connect.call(this, target)
  }
}

function observe() {
  const shown = [...document.querySelectorAll(".ladder small")].map(hz => parseInt(hz.textContent))
  const widths = JSON.parse(localStorage.grove ?? "{}").trees
    ?.map(tree => tree.trunk.rings.map(ring => ring.left.gone + ring.right.gone))
  if (!window.ear) return { shown, widths }
  const levels = new Float32Array(ear.frequencyBinCount)
  ear.getFloatFrequencyData(levels)
  const decibels = Math.max(...levels, -200)
  return { shown, widths, decibels, hz: levels.indexOf(decibels) * ear.context.sampleRate / ear.fftSize }
}

export const sounds = (now, hz) => now.decibels > -55 && Math.abs(now.hz - hz) < 4

export async function listenTo(play) {
  const chromium = findChromium()
  if (!chromium) return writeFileSync(process.env.SKIP_FILE, "There's no Chromium here.")
  await withPage(chromium, process.env.SITE, tapSpeakers, ({ send, run }) => {
    const key = (type, key, code) => send("Input.dispatchKeyEvent", { type, key, code })
    const look = () => run(observe)
    async function expect(what, holds) {
      const deadline = Date.now() + 45_000
      for (let now; !(now = await look()) || !holds(now); await sleep(100)) {
        if (Date.now() > deadline) throw Error(`expected ${what}, but found ${JSON.stringify(now)}`)
      }
      console.log(`ok: ${what}`)
    }
    // A call that's made just as the old page goes is refused, which only means "not yet".
    async function reload() {
      const openedAt = () => run(() => performance.timeOrigin)
      const before = await openedAt()
      await send("Page.reload")
      for (let tries = 0; await openedAt().catch(() => before) === before; await sleep(100)) {
        if (++tries > 450) throw Error("the page didn't reload")
      }
    }
    return play({ run, key, look, expect, reload })
  })
}
