#!/usr/bin/env node
// Once the page has received a move, its sound may need nothing more from the page's thread. This
// draws keys, touches and calls of the dog at any pace, and keeps that thread busy between them and
// afterward. So sound that waits for a reply, a timer or a frame is late, even on a fast machine.
import { diceOf, seedsOr } from "./support/dice.mjs"
import { faultsOf } from "./support/judge.mjs"
import { dog, keys, row } from "./support/keys.mjs"
import { withPlayer } from "./support/player.mjs"
import { report } from "./support/report.mjs"

const seeds = seedsOr([1, 2, 3, 4])

function drawSteps(seed) {
  const below = diceOf(seed)
  let move = below(row.length)
  return Array.from({ length: 16 }, () => {
    if (below(4) > 0) move = below(keys.length)
    return { move, target: move === dog ? "footer button" : `#place-${move}`, key: below(2) ? keys[move] : null, gapMs: below([1, 20, 200][below(3)]) }
  })
}

// This runs in the page, as a single task.
async function perform(steps) {
  for (const { target, key, gapMs } of steps) {
    const element = document.querySelector(target)
    received.push(Date.now())
    if (key) element.dispatchEvent(new KeyboardEvent("keydown", { ...key, bubbles: true }))
    else if (element instanceof HTMLButtonElement) element.click()
    else element.dispatchEvent(new PointerEvent("pointerdown", { bubbles: true }))

    // A real event is followed by its microtasks too.
    await null
    stayBusy(gapMs)
  }
  stayBusy(300)
  return steps.map(({ move }) => move)
}

await withPlayer(async ({ evaluate, record, press }) => {
  for (const seed of seeds) {
    const tape = await record({ hasFlock: true }, () => evaluate(`(${perform})(${JSON.stringify(drawSteps(seed))})`))
    report(`seed ${seed}, which plays ${tape.moves.join(" ")}`, faultsOf(tape))
    await press(row, 20)
  }
})
