// Plays the built page in real time, and notes when each sound begins at the speakers.
import { withPage } from "./chromium.mjs"
import { tapSpeakers } from "./in_page.mjs"

// This runs in the page. It goes by the page's clock, as a listener would, and not by the samples.
function noteOnsets() {
  window.onsets = []
  setInterval(() => window.ear && listen(), 50)

  // A sound begins where it's first louder than an echo, after a tenth of a second that wasn't.
  function listen() {
    const { currentTime, sampleRate, state } = ear.context
    const samples = new Float32Array(ear.fftSize)
    ear.getFloatTimeDomainData(samples)
    if (state !== "running" || ear.context.currentTime !== currentTime) return
    const { contextTime, performanceTime } = ear.context.getOutputTimestamp()
    let lastLoud = 0
    samples.forEach((sample, at) => {
      if (Math.abs(sample) < 0.03) return
      if (at - lastLoud > sampleRate / 10) {
        const ms = performanceTime + 1000 * (currentTime - contextTime - (samples.length - at) / sampleRate)
        if (!(ms < onsets.at(-1) + 150)) onsets.push(ms)
      }
      lastLoud = at
    })
  }
}

function observe() {
  const lengths = read.texts(".roster .strip small").map(beats => parseInt(beats))
  return { onsets, lengths, isOpen: !!localStorage.grove && read.treeCount() > 0 }
}

export const timeOnsets = play => withPage({ prepare: [tapSpeakers(32768), noteOnsets], observe }, play)
