// Plays the built page in real time, and listens to what reaches the speakers.
import { withPage } from "./chromium.mjs"
import { tapSpeakers } from "./in_page.mjs"

// This runs in the page.
function observe() {
  const shown = read.texts(".ladder small").map(hz => parseInt(hz))
  const widths = read.savedWidths()
  if (!window.ear) return { shown, widths }
  const levels = new Float32Array(ear.frequencyBinCount)
  ear.getFloatFrequencyData(levels)
  const decibels = Math.max(...levels, -200)
  const hz = levels.indexOf(decibels) * ear.context.sampleRate / ear.fftSize
  return { shown, widths, decibels, hz, stop: read.texts(".stop")[0], hint: read.hint() }
}

export const isSounding = now => now.decibels > -55
export const isSilent = now => now.decibels < -80
export const sounds = (now, hz) => isSounding(now) && Math.abs(now.hz - hz) < 4

export const listenTo = play => withPage({ prepare: [tapSpeakers(16384)], observe }, play)
