#!/usr/bin/env node
// Looks at Chromium's own pixels, to check that the controls show what a player needs to know.
import { setTimeout as sleep } from "node:timers/promises"
import { withPage } from "./support/chromium.mjs"
import { report } from "./support/judge.mjs"

// This runs in the page.
function stopTime() {
  window.requestAnimationFrame = () => (window.hasStarted = 1)
}

await withPage(stopTime, async (page) => {
  const evaluate = async (expression) => (await page("Runtime.evaluate", { expression, returnByValue: true }))?.result.value
  const picture = async () => (await page("Page.captureScreenshot", { optimizeForSpeed: true })).data

  const deadline = Date.now() + 60_000
  while (!(await evaluate("window.hasStarted")) && Date.now() < deadline) await sleep(100)

  await page("Emulation.setEmulatedMedia", { features: [{ name: "forced-colors", value: "active" }] })
  await sleep(500)
  const before = await picture()
  await evaluate(`document.querySelector("[name=patience]").click()`)
  report("in high contrast, the chosen patience shows", (await picture()) === before ? ["4 s looks just like 8 s"] : [])
})
