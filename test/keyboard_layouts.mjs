#!/usr/bin/env node
// A page test only has a US keyboard. This presses the home row of other layouts in Chromium.
import assert from "node:assert/strict"
import { withPage } from "./support/chromium.mjs"
import { keys, row } from "./support/keys.mjs"

const layouts = {
  French: "qsdfghjklmù",
  Dvorak: "aoeuidhtns-",
  Russian: "фывапролджэ",
  German: "asdfghjklöä",
}

const [alt, ctrl, meta, shift] = [1, 2, 4, 8]

// This runs in the page. With no frames, no ball lands and no sheep comes, however slow the machine.
function stopTime() {
  window.requestAnimationFrame = () => 0
  addEventListener("keydown", (event) => (window.lastKey = event), true)
}

await withPage(stopTime, async ({ evaluate, count, press, untilDrawn }) => {
  const all = (selector, read) => evaluate(`[...document.querySelectorAll("${selector}")].map(${read})`)
  const labels = () => all(".key", (label) => label.textContent)
  const balls = () => count(".ball")
  const aim = async () => (await all(".umpire", (umpire) => umpire.innerHTML))[0]

  async function ballsThrownBy(code, key, options = {}) {
    const before = await balls()
    await press({ code, key, ...options })
    return (await balls()) - before
  }

  await untilDrawn()
  const expected = [..."asdfghjkl;'"]
  assert.deepEqual(await labels(), expected)

  // The umpire's bat shows where the last ball went.
  const aims = []
  for (const at of row) {
    await all(`#place-${at}`, (place) => place.dispatchEvent(new PointerEvent("pointerdown", { bubbles: true })))
    aims.push(await aim())
  }

  for (const [name, letters] of Object.entries(layouts)) {
    for (const at of row) {
      assert.equal(await ballsThrownBy(keys[at].code, letters[at]), 1)
      assert.equal(aims.indexOf(await aim()), at)
      assert.ok(await evaluate("lastKey.defaultPrevented"))
      expected[at] = letters[at]
      assert.deepEqual(await labels(), expected)
    }
    console.log(`ok: each ${name} key plays its place, and corrects just its own label`)
  }

  assert.equal(await ballsThrownBy("Quote", "Ä", { modifiers: shift }), 1)
  assert.equal(await ballsThrownBy("Quote", "Dead"), 1)
  assert.deepEqual(await labels(), expected)
  console.log("ok: a shifted key and a dead key play, and leave the label alone")

  assert.equal(await ballsThrownBy("KeyQ", "a"), 0)
  for (const modifiers of [alt, ctrl, meta]) {
    assert.equal(await ballsThrownBy("KeyL", "@", { modifiers }), 0)
    assert.ok(await evaluate("!lastKey.defaultPrevented"))
  }
  assert.deepEqual(await labels(), expected)
  console.log("ok: a French A, which is off the row, and the browser's shortcuts do nothing")
})
