// The keys, fingers and clicks with which the scripts play the page.
import { setTimeout as sleep } from "node:timers/promises"

// A key is named by its small letter, or else by its code.
function keyNamed(name) {
  if (name.length === 1) return { key: name, code: `Key${name.toUpperCase()}` }
  return { key: name === "Space" ? " " : name, code: name }
}

export function player(send, run) {
  // A script that's about keyboards gives the event's own fields in place of a name.
  const keyEvent = type => key =>
    send("Input.dispatchKeyEvent", { type, ...typeof key === "string" ? keyNamed(key) : key })
  const [keyDown, keyUp] = [keyEvent("keyDown"), keyEvent("keyUp")]
  async function press(key, heldMs = 0) {
    await keyDown(key)
    await sleep(heldMs)
    await keyUp(key)
  }

  const resize = (width, height, { mobile = false } = {}) =>
    send("Emulation.setDeviceMetricsOverride", { width, height, deviceScaleFactor: 1, mobile })
  const addTouchScreen = (fingers = 1) =>
    send("Emulation.setTouchEmulationEnabled", { enabled: true, maxTouchPoints: fingers })

  // `touch` takes every finger that's then down. `lift` takes those that go, or none to lift all.
  const touchEvent = type => (...touchPoints) => send("Input.dispatchTouchEvent", { type, touchPoints })
  const [touch, lift] = [touchEvent("touchStart"), touchEvent("touchEnd")]

  const find = selector => `document.querySelector(${JSON.stringify(selector)})`
  const click = selector => run(`() => ${find(selector)}.click()`)
  async function middleOf(selector) {
    const { x, y, width, height } = await run(`() => ${find(selector)}.getBoundingClientRect().toJSON()`)
    return { x: x + width / 2, y: y + height / 2 }
  }

  return { keyDown, keyUp, press, resize, addTouchScreen, touch, lift, click, middleOf }
}
