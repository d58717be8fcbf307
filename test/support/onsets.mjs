// Plays the built page in real time, and notes when each sound begins at the speakers.
import { withPage } from "./chromium.mjs"

// This runs in the page. It goes by the page's clock, as a listener would, and not by the samples.
function noteOnsets() {
  window.onsets = []
  const connect = AudioNode.prototype.connect
  AudioNode.prototype.connect = function (target) {
    if (target instanceof AudioDestinationNode) {
      window.ear = new AnalyserNode(this.context, { fftSize: 32768 })
      connect.call(this, ear)
      setInterval(listen, 50)
    }
    return connect.call(this, target)
  }

  // A sound begins where it's first louder than an echo, after a tenth of a second that wasn't.
  function listen() {
    const { currentTime, sampleRate, state } = ear.context
    const samples = new Float32Array(ear.fftSize)
    ear.getFloatTimeDomainData(samples)
    if (state !== "running" || ear.context.currentTime !== currentTime) return
    const { contextTime, performanceTime } = ear.context.getOutputTimestamp()
    let lastLoud = 0
    samples.forEach((sample, at) => {
      if (Math.abs(sample) < 0.03) return
      if (at - lastLoud > sampleRate / 10) {
        const ms = performanceTime + 1000 * (currentTime - contextTime - (samples.length - at) / sampleRate)
        if (!(ms < onsets.at(-1) + 150)) onsets.push(ms)
      }
      lastLoud = at
    })
  }
}

function observe() {
  const lengths = [...document.querySelectorAll(".roster .strip small")].map(beats => parseInt(beats.textContent))
  return { onsets, lengths, isOpen: !!localStorage.grove && !!document.querySelector(".roster") }
}

export const timeOnsets = play => withPage({ prepare: noteOnsets, observe }, play)
