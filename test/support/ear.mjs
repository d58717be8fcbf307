// Plays the built page in real time, and listens to what reaches the speakers.
import { withPage } from "./chromium.mjs"

// This and `observe` run in the page.
function tapSpeakers() {
  const connect = AudioNode.prototype.connect
  AudioNode.prototype.connect = function (target) {
    if (target instanceof AudioDestinationNode) {
      window.ear = new AnalyserNode(this.context, { fftSize: 16384, smoothingTimeConstant: 0 })
      connect.call(this, window.ear)
    }
    return connect.call(this, target)
  }
}

function observe() {
  const shown = [...document.querySelectorAll(".ladder small")].map(hz => parseInt(hz.textContent))
  const widths = JSON.parse(localStorage.grove ?? "{}").trees
    ?.map(tree => tree.trunk.rings.map(ring => ring.left.gone + ring.right.gone))
  if (!window.ear) return { shown, widths }
  const levels = new Float32Array(ear.frequencyBinCount)
  ear.getFloatFrequencyData(levels)
  const decibels = Math.max(...levels, -200)
  const hz = levels.indexOf(decibels) * ear.context.sampleRate / ear.fftSize
  const stop = document.querySelector(".stop")?.textContent
  return { shown, widths, decibels, hz, stop, hint: document.querySelector(".hint").textContent }
}

export const sounds = (now, hz) => now.decibels > -55 && Math.abs(now.hz - hz) < 4

export const listenTo = play => withPage({ prepare: tapSpeakers, observe }, play)
