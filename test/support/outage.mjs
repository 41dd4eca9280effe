// Plays the built page in a Chromium whose sound can be held up, and records all that comes out.
import { setTimeout as sleep } from "node:timers/promises"
import { withPage } from "./chromium.mjs"
import { findKnocks, withLeadIn } from "./hearing.mjs"
import { keys } from "./keys.mjs"

// This runs in the page. After `hold()`, and at first, the mixer can't download and the sound can't
// resume until `release()`. The field's time moves on by `frameMs` in each frame.
function meddle() {
  let held
  window.hold = () => void (held = new Promise((resolve) => (window.release = resolve)))
  hold()

  const resume = AudioContext.prototype.resume
  AudioContext.prototype.resume = function () {
    return window.takeTape ? held.then(() => resume.call(this)) : resume.call(this)
  }

  // The recorder is loaded first, so that it hears the mixer's very first block.
  const addModule = AudioWorklet.prototype.addModule
  AudioWorklet.prototype.addModule = async function (address) {
    await addModule.call(this, "/recorder.js")
    window.isDownloading = true
    await held
    window.isDownloading = false
    return addModule.call(this, address)
  }

  const connect = AudioNode.prototype.connect
  AudioNode.prototype.connect = function (destination, ...rest) {
    if (destination instanceof AudioDestinationNode) {
      const recorder = connect.call(this, new AudioWorkletNode(this.context, "recorder", { numberOfOutputs: 0 }))
      window.context = this.context
      window.takeTape = () =>
        new Promise((resolve) => {
          recorder.port.onmessage = ({ data }) => resolve(JSON.stringify(data))
          recorder.port.postMessage(null)
        })
    }
    return connect.call(this, destination, ...rest)
  }

  const nextFrame = requestAnimationFrame
  Object.assign(window, { fieldMs: 0, frameMs: 0 })
  window.requestAnimationFrame = (draw) => nextFrame(() => draw((fieldMs += frameMs)))
}

export const withOutages = (use) =>
  withPage(meddle, async ({ send, evaluate, until }) => {
    // A chord's keys go down in one task, however slow the machine.
    async function press(...moves) {
      const events = JSON.stringify(moves.map((move) => ({ ...keys[move], bubbles: true })))
      const expression = `for (const key of ${events}) document.querySelector("main").dispatchEvent(new KeyboardEvent("keydown", key))`
      await evaluate(expression, { userGesture: true })
    }

    // The fingers go down one by one, and lift together.
    async function touch(chord, gapMs) {
      const touchPoints = []
      for (const at of chord) {
        const { x, y, width, height } = await evaluate(`document.querySelector("#place-${at} .surround").getBoundingClientRect().toJSON()`)
        touchPoints.push({ id: at, x: x + width / 2, y: y + height / 2 })
        await send("Input.dispatchTouchEvent", { type: "touchStart", touchPoints })
        await sleep(gapMs)
      }
      await send("Input.dispatchTouchEvent", { type: "touchEnd", touchPoints: [] })
    }

    // This leaves a fresh page waiting for its mixer.
    async function reload() {
      await evaluate("window.isDownloading = false")
      await send("Page.reload")
      await until("window.isDownloading")
    }

    async function listen() {
      await until(`window.context?.state === "running"`)
      await until(`context.currentTime > ${await evaluate("context.currentTime + 0.2")}`)
    }

    // The page should have sounded these knocks since it was loaded, in this order, and no others.
    async function faultsUnlessHeard(due) {
      await listen()
      const tape = withLeadIn(JSON.parse(await evaluate("takeTape()")))
      const { starts, strays } = findKnocks(tape, due.map((move) => ({ move, time: 0 })))
      return [
        ...(starts.length < due.length ? [`only ${starts.length} of ${due.length} knocks were heard`] : []),
        ...(strays.length ? [`${strays.length} sounds weren't the knock that was due`] : []),
      ]
    }

    await until("window.isDownloading")
    await use({ evaluate, until, press, touch, reload, listen, faultsUnlessHeard })
  })
