// What every script does with a page. `send` gives a command to the page's Chromium.
import { setTimeout as sleep } from "node:timers/promises"

export function pageOf(send, home) {
  // Gives the expression's value, once any promise has settled. With `userGesture`, the page takes it
  // for a person's doing, and so may start the sound or use the clipboard.
  const evaluate = async (expression, { userGesture = false } = {}) =>
    (await send("Runtime.evaluate", { expression, userGesture, awaitPromise: true, returnByValue: true }))?.result.value

  async function until(expression) {
    const deadline = Date.now() + 60_000
    while (!(await evaluate(expression))) {
      if (Date.now() > deadline) throw new Error(`waited too long for ${expression}`)
      await sleep(50)
    }
  }

  const count = (selector) => evaluate(`document.querySelectorAll("${selector}").length`)

  // The key goes up without waiting for the page to deal with its going down, as a player's does.
  const press = (key) => Promise.all(["keyDown", "keyUp"].map((type) => send("Input.dispatchKeyEvent", { type, ...key })))

  const resize = (width, height, { mobile = false } = {}) =>
    send("Emulation.setDeviceMetricsOverride", { width, height, deviceScaleFactor: 1, mobile })

  // Runs a function in each page that's loaded from now on, before the page's own script.
  const preload = (work) => send("Page.addScriptToEvaluateOnNewDocument", { source: `(${work})()` })

  const untilDrawn = () => until(`!window.isStale && document.querySelector(".book") !== null`)

  async function visit(address) {
    await evaluate("window.isStale = true")
    await send("Page.navigate", { url: new URL(address, home).href })
    await untilDrawn()
  }

  return { send, home, evaluate, until, count, press, resize, preload, untilDrawn, visit }
}
