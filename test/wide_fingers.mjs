#!/usr/bin/env node
// Touches the page with fingers of a real width, which a page test can't. Each has to work whatever
// is under its middle, however close something else is.
import { withPage } from "./support/chromium.mjs"
import { keys, recordKey, row } from "./support/keys.mjs"
import { placesIn } from "./support/links.mjs"
import { report } from "./support/report.mjs"

// This runs in the page. A touch waits for a frame, and those are much quicker if nothing moves.
function keepStill() {
  stillAnimations()
  window.requestAnimationFrame = () => 0
}

const middleOf = ({ x, y, width, height }) => ({ x: x + width / 2, y: y + height / 2 })

// Eight points that are just inside a tag, whose ends are round.
function rimOf(tag) {
  const { x, y } = middleOf(tag)
  const [straight, reach] = [(tag.width - tag.height) / 2, tag.height / 2 - 1.5]
  return [[-1, -1, 0], [1, 1, 0], [-1, 0, -1], [1, 0, -1], [0, 0, -1], [-1, 0, 1], [1, 0, 1], [0, 0, 1]]
    .map(([end, dx, dy]) => ({ x: x + end * straight + dx * reach, y: y + dy * reach }))
}

// The points just inside each side of a box.
function edgesOf(box) {
  const { x, y } = middleOf(box)
  return [{ x: box.left + 2, y }, { x: box.right - 2, y }, { x, y: box.top + 2 }, { x, y: box.bottom - 2 }]
}

const radii = [1, 12, 25]
const fiveBalls = "AQEAgQfQAAABAfQEA-gIA-gMBdwR9zMw4g"

await withPage(keepStill, async ({ send, evaluate, press, resize, untilDrawn, visit }) => {
  const boxes = (selector) => evaluate(`[...document.querySelectorAll("${selector}")].map((it) => it.getBoundingClientRect().toJSON())`)

  async function touch({ x, y, radius }) {
    await send("Input.dispatchTouchEvent", { type: "touchStart", touchPoints: [{ x, y, radiusX: radius, radiusY: radius }] })
    await send("Input.dispatchTouchEvent", { type: "touchEnd", touchPoints: [] })
  }

  async function click({ x, y }) {
    for (const type of ["mousePressed", "mouseReleased"]) await send("Input.dispatchMouseEvent", { type, x, y, button: "left", clickCount: 1 })
  }

  async function open(width, height, search = "") {
    await resize(width, height, { mobile: true })
    await evaluate("localStorage.clear()")
    await visit(`/${search}`)
  }

  // Each touch has the place that it should play, and they all go in one first take.
  async function check(name, touches) {
    await press(recordKey)
    for (const it of touches) await touch(it)
    await press(recordKey)
    const code = await evaluate("Object.values(localStorage)[0] ?? ''")
    const [played, due] = [placesIn(code), touches.map(({ at }) => at)].map((places) => places.map((at) => keys[at].key).join(""))
    report(`${name}: ${touches.length} touches`, played === due ? [] : [`they played ${played}`, `and not     ${due}`])
  }

  await untilDrawn()
  await send("Emulation.setTouchEmulationEnabled", { enabled: true, maxTouchPoints: 5 })

  await open(375, 553)
  await check("K's tag at (67, 168)", [{ x: 67, y: 168, radius: 1, at: 7 }])

  for (const [width, height] of [[375, 553], [390, 664], [667, 331]]) {
    await open(width, height)
    const [tags, caps] = [await boxes(".tag rect"), await boxes(".key-cap")]
    await check(`each tag's lower edge and middle, at ${width} by ${height}`, row.flatMap((at) => [
      { x: caps[at].right + 2, y: tags[at].bottom - 4, radius: 1, at },
      { ...middleOf(tags[at]), radius: 12, at },
    ]))
  }

  for (const [turn, [width, height]] of [[375, 553], [390, 664], [430, 930], [667, 331]].entries()) {
    await open(width, height)
    const [tags, places] = [await boxes(".tag rect"), await boxes(".surround")]
    const flanksOf = (place) => edgesOf(place).slice(0, 2)
    const isClear = ({ x, y }) => !tags.some((tag) => tag.left - 1 < x && x < tag.right + 1 && tag.top - 1 < y && y < tag.bottom + 1)
    const points = row.flatMap((at) => [...rimOf(tags[at]), ...flanksOf(places[at]).filter(isClear)].map((point) => ({ ...point, at })))
    await check(`the rims of the tags and the places, at ${width} by ${height}`, points.map((point, i) => ({ ...point, radius: radii[(i + turn) % 3] })))
  }

  // What the book and the choices show after a press on each edge of each control.
  async function tour(work) {
    await open(375, 553, `?book=${fiveBalls}`)
    const shown = []
    for (const [i, point] of (await boxes("button, label")).flatMap(edgesOf).entries()) {
      await work({ ...point, radius: radii[i % 3] })
      shown.push(await evaluate(`[...document.querySelectorAll(".entry, label:has(:checked)")].map((it) => it.textContent).join(", ")`))
    }
    return shown
  }

  const [clicked, touched] = [await tour(click), await tour(touch)]
  const slip = touched.findIndex((shown, i) => shown !== clicked[i])
  report("the edges of the controls", slip < 0 ? [] : [`touch ${slip} left "${touched[slip]}", and a click "${clicked[slip]}"`])
})
