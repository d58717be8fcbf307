// These run in the page, before its own script does.

// Gives an `observe`, or any other code that's run there, ways to read the page and its save.
export function addReaders() {
  const texts = selector => [...document.querySelectorAll(selector)].map(one => one.textContent)
  const savedTrees = () => JSON.parse(localStorage.grove ?? "{}").trees
  window.read = {
    texts,
    savedTrees,
    savedWidths: () => savedTrees()?.map(tree => tree.trunk.rings.map(ring => ring.left.gone + ring.right.gone)),
    // The front tree's count, which is NaN until the page has been drawn.
    tilesEaten: () => parseInt(texts(".eaten")[0]),
    treeCount: () => texts(".roster li").length,
    litPads: () => texts(".pad[aria-pressed=true] kbd").join(),
    hint: () => texts(".hint")[0],
    offers: word => texts(".roster header button")[0]?.startsWith(word),
  }
}

// Once the page connects its sound to the speakers, `ear` hears the last `fftSize` samples of it.
export const tapSpeakers = fftSize => `() => (${connectEar})(${fftSize})`

function connectEar(fftSize) {
  const connect = AudioNode.prototype.connect
  AudioNode.prototype.connect = function (target) {
    if (target instanceof AudioDestinationNode) {
      window.ear = new AnalyserNode(this.context, { fftSize, smoothingTimeConstant: 0 })
      connect.call(this, window.ear)
    }
    return connect.call(this, target)
  }
}
