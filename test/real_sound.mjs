#!/usr/bin/env node
// The page tests use a fake speaker. This listens to what the built page really sends to Chromium's.
import assert from "node:assert/strict"
import { withPage } from "./support/chromium.mjs"
import { dog, keys } from "./support/keys.mjs"

// This runs in the page, and taps whatever is connected to the speakers.
function eavesdrop() {
  const connect = AudioNode.prototype.connect
  AudioNode.prototype.connect = function (destination, ...rest) {
    if (this instanceof ConstantSourceNode) window.tuningLine = this
    if (!(destination instanceof AudioDestinationNode)) return connect.call(this, destination, ...rest)

    const ear = new AnalyserNode(this.context, { fftSize: 32768, smoothingTimeConstant: 0 })
    const wave = new Float32Array(ear.fftSize)
    const spectrum = new Float32Array(ear.frequencyBinCount)
    connect.call(this, ear)
    window.heard = []
    setInterval(() => {
      ear.getFloatTimeDomainData(wave)
      ear.getFloatFrequencyData(spectrum)
      const hertz = (spectrum.indexOf(Math.max(...spectrum)) * ear.context.sampleRate) / ear.fftSize
      const sheep = document.querySelectorAll(".taken").length
      heard.push({ hertz, sheep, peak: Math.max(...wave) })
    }, 50)
    return connect.call(this, destination)
  }
}

// These run in the page too. Each stops the sound sooner than the last.
const mishaps = {
  "a failed download": () => (AudioWorklet.prototype.addModule = () => Promise.reject(new DOMException("", "AbortError"))),
  "no https": () => delete BaseAudioContext.prototype.audioWorklet && delete window.AudioWorkletNode,
  "an old browser": () => delete window.AudioContext,
}

await withPage(eavesdrop, async ({ send, evaluate, until, press, preload }) => {
  async function expect(what, expression) {
    await until(expression)
    console.log(what)
  }

  const hear = (what, test) => expect(`heard ${what}`, `window.heard?.splice(0).some(${test})`)

  await hear("silence", ({ peak }) => peak === 0)
  await press(keys[7])
  await hear("the first key's B", (it) => it.peak > 0.1 && Math.abs(it.hertz - 490) < 5)
  await hear("a sheep's low G", (it) => it.sheep > 0 && it.peak > 0.02 && Math.abs(it.hertz - 196) < 5)
  await hear("the whole flock, softly", (it) => it.sheep === 11 && it.peak > 0.05 && it.peak < 0.6)
  await press(keys[dog])
  await hear("silence after the dog", (it) => it.sheep === 0 && it.peak === 0)
  await evaluate(`document.querySelectorAll("[name=tuning]")[2].click()`)
  await press(keys[7])
  await hear("the same key's C in Evensong", (it) => it.peak > 0.1 && Math.abs(it.hertz - 523) < 5)

  const alert = `document.querySelector("header [role=alert]")`
  await expect("saw no alert while there was sound", `!${alert}`)

  async function expectAlert(cause) {
    await expect(`saw an alert for ${cause}`, `!window.isStale && ${alert} !== null`)
    assert.equal(await evaluate(`${alert}.textContent`), "There's no sound. Try reloading, in a recent browser and at an https address.")
    await evaluate("window.isStale = true")
  }

  await evaluate("tuningLine.offset.value = 99")
  await expectAlert("a mixer that panics in mid-play")
  for (const [cause, mishap] of Object.entries(mishaps)) {
    await preload(mishap)
    await send("Page.reload")
    await expectAlert(cause)
  }
})
