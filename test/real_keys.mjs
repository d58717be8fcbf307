#!/usr/bin/env node
// Presses keys as other keyboards send them, which a page test can't.
import { withPage } from "./support/chromium.mjs"

const observe = () => ({ isResting: document.querySelector("[aria-label^=Rest]")?.ariaPressed })

await withPage({ observe }, async ({ key, expect }) => {
  await expect("the page to open", now => now.isResting === "false")
  await key("keyDown", "к", "KeyR")
  await expect("R to rest the termites on a Russian keyboard", now => now.isResting === "true")
})
