#!/usr/bin/env node
// Plays a call and its answer, and times them at the speakers: as they're played, after a reload,
// once they've been arranged, and against the marker after interruptions and a minute of repeating.
// Run it alone, since a machine that's overloaded makes the sound skip.
import { setTimeout as sleep } from "node:timers/promises"
import { timeOnsets } from "../test/support/onsets.mjs"

function expectNear(what, ms, expected) {
  if (!(Math.abs(ms - expected) <= 30)) throw Error(`expected ${what} to be ${expected} ms, but it's ${ms}`)
  console.log(`ok: ${what}, out by ${Math.round(ms - expected)} ms`)
}

// This runs in the page. It says when the first strip's marker was last at its left end.
async function markerTop() {
  await new Promise(requestAnimationFrame)
  const marker = document.querySelector(".roster .marker")
  return performance.now() - parseFloat(marker.style.translate) / 100 * 2880
}

await timeOnsets(async ({ run, look, expect, reload, press, click }) => {
  async function clickInRow(row, words, times = 1) {
    for (let i = 0; i < times; i++) await click(`.roster li:nth-child(${row}) [aria-label^='${words}']`)
  }
  // Returns when the next sounds began, and when it started to listen.
  async function listen(count, begin = () => {}) {
    const since = await run(() => performance.now())
    const heard = now => now.onsets.filter(ms => ms > since)
    await begin()
    await expect(`${count} more to be heard`, now => heard(now).length >= count)
    return [...heard(await look()).slice(0, count), since]
  }

  await expect("the page to open", now => now.isOpen)
  await press("r")
  await sleep(1000)
  await press("d", 200)
  await sleep(600)
  const [first, second] = await listen(2, () => press("n"))
  expectNear("a beat", second - first, 480)
  await clickInRow(1, "Longer", 7)
  await press("r")
  await sleep(500)

  const [call] = await listen(1)
  await run(`() => new Promise(done => setTimeout(done, ${call} + 1950 - performance.now()))`)
  const [played] = await listen(1, () => press("f", 200))
  const gap = played - call
  const [next] = await listen(1)
  expectNear("eight beats", next - call, 3840)
  const [answer] = await listen(1, () => press("n"))
  expectNear("the answer's place", answer - next, gap)

  await reload()
  await expect("both phrases to open", now => `${now.lengths}` === "8,8")
  const [top, reply, pressed] = await listen(2, () => press("p"))
  if (top - pressed > 480) throw Error(`the sound took ${top - pressed} ms to start`)
  expectNear("its place after a reload", reply - top, gap)

  await clickInRow(2, "A beat later")
  await clickInRow(2, "A fine step earlier")
  for (const row of [1, 2]) await clickInRow(row, "Shorter", 2)
  await sleep(400)
  const [one, two, three] = await listen(3)
  expectNear("six beats", three - one, 2880)
  expectNear("its place once it's moved", Math.max(two - one, three - two), gap + 440)

  // The termites are resting and no key is pressed, so nothing but the time has changed.
  await clickInRow(2, "Repeat")
  for (const ms of [80, 1000]) {
    await run(`() => ear.context.suspend().then(() => setTimeout(() => ear.context.resume(), ${ms}))`)
    await sleep(ms + 1500)
    const [hoot] = await listen(1)
    expectNear(`the marker's lead after a break of ${ms} ms`, hoot - await run(markerTop), 0)
  }

  const [early] = await listen(1)
  await sleep(20.5 * 2880)
  const [late] = await listen(1)
  expectNear("21 rounds", late - early, 21 * 2880)
  expectNear("the marker's lead after those", late - await run(markerTop), 0)
})
