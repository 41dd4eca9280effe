#!/usr/bin/env node
// Knocks that can't be heard when they're played mustn't be saved up, to land in one thud. This draws
// play for each way that the sound can be held up. Only the chord that wakes the sound may wait for it.
import { setTimeout as sleep } from "node:timers/promises"
import { diceOf, seedsOr } from "./support/dice.mjs"
import { keys, row } from "./support/keys.mjs"
import { withOutages } from "./support/outage.mjs"
import { report } from "./support/report.mjs"

const seeds = seedsOr([1, 2])

await withOutages(async ({ evaluate, until, press, touch, reload, listen, faultsUnlessHeard }) => {
  for (const at of row) await press(at)
  await evaluate("release()")
  await listen()
  await press(4)
  report("a scale that's played while the mixer downloads", await faultsUnlessHeard([4]))

  async function leaveUmpireToPlay() {
    await evaluate(`document.querySelectorAll("[name=patience]")[0].click()`)
    await evaluate(`document.querySelectorAll("[name=habit]")[2].click()`)
    await until(`fieldMs > ${await evaluate("frameMs = 250, fieldMs + 14_000")}`)
    await evaluate("frameMs = 0")
  }

  async function loadMixer() {
    await evaluate("release()")
    await until(`"takeTape" in window`)
  }

  // Each is given two chords and a way to play for a while, and gives the knocks that should sound.
  const outages = {
    async "the first chord has to wake the sound"(first) {
      await loadMixer()
      await press(...first)
      return first
    },
    async "the first touches have to wait for a finger to lift"() {
      await loadMixer()
      await touch([1, 5, 8], 300)
      return [1, 5, 8]
    },
    async "the mixer is slow to download"(first, _, play) {
      await play()
      await press(...first)
      await leaveUmpireToPlay()
      await loadMixer()
      return []
    },
    async "the browser suspends the sound, and the umpire plays on"(first, second) {
      await loadMixer()
      await press(...first)
      await listen()
      await evaluate("context.suspend()")
      await leaveUmpireToPlay()
      await press(...second)
      return [...first, ...second]
    },
    async "the browser is slow to give the sound back"(first, second, play) {
      await loadMixer()
      await press(...first)
      await listen()
      await evaluate("hold(), context.suspend()")
      await press(...second)
      await sleep(300)
      await play()
      await evaluate("release()")
      return [...first, ...second]
    },
    async "the sound is back, but a busy page hasn't been told"(first, second) {
      await loadMixer()
      await press(0)
      await listen()
      await evaluate(`hold(), void Object.defineProperty(context, "state", { value: "suspended", configurable: true })`)
      await press(...first)
      await sleep(300)
      await press(...second)
      await evaluate("delete context.state, release()")
      return [0, ...first, ...second]
    },
  }

  for (const seed of seeds) {
    const below = diceOf(seed)
    const drawChord = () => Array.from({ length: 1 + below(3) }, () => below(row.length))
    async function play() {
      for (let moves = 2 + below(12); moves > 0; moves--) await press(below(keys.length))
    }

    for (const [name, outage] of Object.entries(outages)) {
      await reload()
      const due = await outage(drawChord(), drawChord(), play)
      const next = drawChord()
      await listen()
      await press(...next)
      report(`seed ${seed}, ${name}`, await faultsUnlessHeard([...due, ...next]))
    }
  }
})
