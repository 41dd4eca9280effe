// Plays the built page in Chromium, and records what it sends to the speakers.
import { setTimeout as sleep } from "node:timers/promises"
import { withPage } from "./chromium.mjs"
import { keys, row } from "./keys.mjs"

// This runs in the page, before the page's own listeners are added.
export function eavesdrop() {
  window.received = []
  for (const type of ["keydown", "pointerdown"]) {
    addEventListener(type, (event) => event.isTrusted && received.push(Date.now()), true)
  }

  const connect = AudioNode.prototype.connect
  AudioNode.prototype.connect = function (destination, ...rest) {
    if (destination instanceof AudioDestinationNode) tap(this)
    return connect.call(this, destination, ...rest)
  }

  async function tap(source) {
    await source.context.audioWorklet.addModule("/recorder.js")
    const recorder = new AudioWorkletNode(source.context, "recorder", { numberOfOutputs: 0 })
    source.connect(recorder)
    window.takeTape = () =>
      new Promise((resolve) => {
        recorder.port.onmessage = ({ data }) => resolve({ ...data, received: received.splice(0) })
        recorder.port.postMessage(null)
      })
  }
}

export const withPlayer = (use) =>
  withPage(eavesdrop, async ({ send, evaluate, until, count, resize }) => {
    await resize(1280, 800)
    await until(`"takeTape" in window`)
    const places = await evaluate(`[...document.querySelectorAll(".surround")]
      .map((place) => place.getBoundingClientRect())
      .map(({ x, y, width, height }) => ({ x: x + width / 2, y: y + height / 2 }))`)

    const key = (move, isDown) => send("Input.dispatchKeyEvent", { type: isDown ? "keyDown" : "keyUp", ...keys[move] })
    const finger = (at, isDown) =>
      send("Input.dispatchTouchEvent", { type: isDown ? "touchStart" : "touchEnd", touchPoints: isDown ? [places[at]] : [] })

    // A beat is a move or a chord, and is released halfway to the next. A player doesn't wait for the page.
    async function play(strike, beats, gapMs) {
      const start = performance.now()
      const sent = []
      for (let half = 0; half < 2 * beats.length; half++) {
        await sleep(Math.max(0, start + (half * gapMs) / 2 - performance.now()))
        for (const move of [beats[half >> 1]].flat()) sent.push(strike(move, half % 2 === 0))
      }
      await Promise.all(sent)
      return beats.flat()
    }

    const setPatience = (seconds) => evaluate(`document.querySelectorAll("[name=patience]")[${[4, 8].indexOf(seconds)}].click()`)

    // `perform` gives the moves that it made. The tape runs on for a second after them, and the flock
    // is patient enough that no sheep comes back before it ends.
    async function record({ slowdown = 1, hasFlock = false }, perform) {
      if (hasFlock) await until(`document.querySelectorAll(".taken").length === 11`)
      await setPatience(8)

      // The last tape left megabytes in the page's heap, and a key mustn't wait while they're collected.
      await send("HeapProfiler.collectGarbage")
      await send("Emulation.setCPUThrottlingRate", { rate: slowdown })
      await sleep(600)
      await evaluate("takeTape().then(() => {})")
      await sleep(100)
      const moves = await perform()
      await sleep(1000)
      const [sheep, fielders] = await Promise.all([count(".taken"), count(".fielder")])
      await send("Emulation.setCPUThrottlingRate", { rate: 1 })
      await setPatience(4)
      return { ...JSON.parse(await evaluate("takeTape().then(JSON.stringify)")), moves, slowdown, hasFlock, sheep, fielders }
    }

    // Once everyone has had the ball, the least patient flock takes only four seconds to gather.
    await setPatience(4)
    await play(key, row, 20)
    await sleep(1000)
    await use({
      evaluate,
      record,
      press: (beats, gapMs) => play(key, beats, gapMs),
      touch: (beats, gapMs) => play(finger, beats, gapMs),
    })
  })
