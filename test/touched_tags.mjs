#!/usr/bin/env node
// Touches the tags with fingers of a real width, which a page test can't, and reads what the book recorded.
import { setTimeout as sleep } from "node:timers/promises"
import { withPage } from "./support/chromium.mjs"
import { report } from "./support/judge.mjs"
import { keys, row } from "./support/player.mjs"

// This runs in the page. A touch waits for a frame, and those are much quicker if nothing moves.
function keepStill() {
  const sheet = new CSSStyleSheet()
  sheet.replaceSync("* { animation: none !important; transition: none !important }")
  document.adoptedStyleSheets = [sheet]
  window.requestAnimationFrame = () => 0
}

// keepsake.stet has the format.
const placesIn = (code) => [...Buffer.from(code, "base64url").subarray(6, -4)].filter((_, i) => i % 3 === 2).map((mark) => mark >> 1)

const middleOf = ({ x, y, width, height }) => ({ x: x + width / 2, y: y + height / 2 })

await withPage(keepStill, async (page) => {
  const evaluate = async (expression) => (await page("Runtime.evaluate", { expression, returnByValue: true }))?.result.value
  const boxes = (selector) => evaluate(`[...document.querySelectorAll("${selector}")].map((it) => it.getBoundingClientRect().toJSON())`)
  const pressRecord = () => page("Input.dispatchKeyEvent", { type: "keyDown", code: "Digit1" })

  async function until(expression) {
    const deadline = Date.now() + 60_000
    while (!(await evaluate(expression))) {
      if (Date.now() > deadline) throw new Error(`waited too long for ${expression}`)
      await sleep(50)
    }
  }

  async function open(width, height) {
    await page("Emulation.setDeviceMetricsOverride", { width, height, deviceScaleFactor: 1, mobile: true })
    await evaluate("localStorage.clear(), window.isStale = true")
    await page("Page.reload")
    await until(`!window.isStale && document.querySelector(".book") !== null`)
  }

  // Each touch has the place that it should play, and they all go in one first take.
  async function check(name, touches) {
    await pressRecord()
    for (const { x, y, radius } of touches) {
      await page("Input.dispatchTouchEvent", { type: "touchStart", touchPoints: [{ x, y, radiusX: radius, radiusY: radius }] })
      await page("Input.dispatchTouchEvent", { type: "touchEnd", touchPoints: [] })
    }
    await pressRecord()
    const code = await evaluate("Object.values(localStorage)[0] ?? ''")
    const [played, due] = [placesIn(code), touches.map(({ at }) => at)].map((places) => places.map((at) => keys[at].key).join(""))
    report(`${name}: ${touches.length} touches`, played === due ? [] : [`they played ${played}`, `and not     ${due}`])
  }

  await until(`document.querySelector(".book") !== null`)
  await page("Emulation.setTouchEmulationEnabled", { enabled: true, maxTouchPoints: 5 })

  await open(375, 553)
  await check("K's tag at (67, 168)", [{ x: 67, y: 168, radius: 1, at: 7 }])

  for (const [width, height] of [[375, 553], [390, 664], [667, 331]]) {
    await open(width, height)
    const [tags, caps] = [await boxes(".tag rect"), await boxes(".key-cap")]
    await check(`each tag's lower edge and middle, at ${width} by ${height}`, row.flatMap((at) => [
      { x: caps[at].right + 2, y: tags[at].bottom - 4, radius: 1, at },
      { ...middleOf(tags[at]), radius: 12, at },
    ]))
  }
})
