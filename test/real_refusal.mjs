#!/usr/bin/env node
// Hollows a tree on each of several visits that find local storage empty, and can't read the spare
// copy. At whichever step the browser refuses, the next visit has to find every tree.
import { setTimeout as sleep } from "node:timers/promises"
import { withPage } from "./support/chromium.mjs"

function refuseIfAsked() {
  if (!sessionStorage.refused) return
  localStorage.clear()
  const refuse = () => { throw new DOMException("", "NotFoundError") }
  if (sessionStorage.refused === "lookup") IDBObjectStore.prototype.get = refuse
  else for (const way of ["arrayBuffer", "bytes", "text"]) Blob.prototype[way] = async () => refuse()
}

const observe = () => ({ trees: read.treeCount(), eaten: read.tilesEaten(), isSaved: "grove" in localStorage })

await withPage({ prepare: [refuseIfAsked], observe }, async ({ run, expect, reload, keyDown, keyUp }) => {
  async function hollowFreshTree() {
    await expect("a fresh tree", now => now.trees === 1 && now.eaten === 0)
    await keyDown("Space")
    await expect("tiles to fall", now => now.eaten > 0)
    await keyUp("Space")
    await expect("saving to begin", now => now.isSaved)
    await sleep(3000)
  }

  await hollowFreshTree()
  for (const [visit, step] of ["lookup", "contents"].entries()) {
    await run(`() => sessionStorage.refused = "${step}"`)
    await reload()
    await hollowFreshTree()
    await run(() => sessionStorage.clear())
    await reload()
    await expect(`every tree to outlast a refusal of the ${step}`, now => now.trees === visit + 2)
    await sleep(3000)
  }
})
