#!/usr/bin/env node
// Opens a phrase from a link, and listens to Chromium play it. Every ball has to knock once, in order
// and on time, with nothing else but the player's own keys.
import { setTimeout as sleep } from "node:timers/promises"
import { withPage } from "./support/chromium.mjs"
import { blockSize, findKnocks, humOf, withLeadIn } from "./support/hearing.mjs"
import { harshness } from "./support/judge.mjs"
import { keys, playOrStopKey, strictTimeKey } from "./support/keys.mjs"
import { codeOf } from "./support/links.mjs"
import { eavesdrop } from "./support/player.mjs"
import { report } from "./support/report.mjs"

const onTimeMs = 30
const holdUpMs = 250

// A ball is a time and a place.
const tune = { lengthMs: 2000, balls: [[0, 0], [500, 2], [1000, 4], [1000, 6], [1500, 8]] }
const run = { lengthMs: 1000, balls: Array.from({ length: 10 }, (_, i) => [100 * i, (3 * i) % 11]) }
const sparse = { lengthMs: 4400, balls: [[0, 0]] }
const densest = { lengthMs: 1000, balls: Array.from({ length: 128 }, (_, i) => [Math.floor(7.8 * i), (4 * i) % 11]) }

// These are heard at other times than they were written for.
const ragged = { lengthMs: 2000, balls: [[0, 0], [440, 2], [940, 4], [1060, 6], [1950, 8]], isStrict: true, heard: [[0, 0], [0, 8], [500, 2], [1000, 4], [1000, 6]] }
const densestInSteps = { ...densest, isStrict: true, heard: densest.balls.map(([ms, at]) => [(125 * Math.round(ms / 125)) % 1000, at]) }

// Each ball is 30 ms to one side of its step, and is listened for halfway between the two.
const offSteps = (ms) => [1, 2, 3, 4, 5, 6, 7].map((step) => [125 * step + (step % 2 ? ms : -ms), (3 * step) % 11])
const wavering = { lengthMs: 1000, balls: offSteps(30), heard: offSteps(15) }

// When each ball is due, for a book that starts at `top` and stands still for each of `stills`.
function schedule({ lengthMs, balls, heard = balls }, top, end, stills) {
  const rounds = Array.from({ length: Math.ceil((end - top) / lengthMs) + 1 }, (_, round) => top + round * lengthMs)
  const delayed = (time) => stills.reduce((due, [from, to]) => (due > from ? due + to - from : due), time)
  const due = rounds.flatMap((start) => heard.map(([ms, at]) => ({ move: at, time: delayed(start + ms) })))
  return due.filter(({ time }) => time <= end + onTimeMs)
}

// These run in the page. The first notes each hold-up, since a slow machine can have its own.
function noteHoldUps(holdUpMs) {
  window.stills = []
  let last = Date.now()
  const tick = () => {
    if (Date.now() - last > holdUpMs) stills.push([last + holdUpMs, Date.now()])
    last = Date.now()
  }
  addEventListener("keydown", tick, true)
  requestAnimationFrame(function frame() {
    tick()
    requestAnimationFrame(frame)
  })
}

async function hide(ms) {
  const become = (state) => {
    Object.defineProperty(document, "visibilityState", { value: state, configurable: true })
    Object.defineProperty(document, "hidden", { value: state === "hidden", configurable: true })
    const time = Date.now()
    document.dispatchEvent(new Event("visibilitychange", { bubbles: true }))
    return time
  }
  const began = become("hidden")
  await new Promise((resolve) => setTimeout(resolve, ms))
  stills.push([began, become("visible")])
}

await withPage(eavesdrop, async ({ send, evaluate, until, press, resize }) => {
  // Plays the phrase while `perform` runs, which gives the places that it threw to, and then stops it.
  async function check(name, phrase, { slowdown = 1, isAsleep = false, limitMs = onTimeMs, otherFaults = () => [] }, perform) {
    await evaluate(`delete window.takeTape, location.search = "?book=${codeOf(phrase)}"`)
    await until(`"takeTape" in window`)
    if (!isAsleep) {
      await press(keys[0])
      await sleep(1100)
      await evaluate("takeTape().then(() => {})")
    }
    await send("Emulation.setCPUThrottlingRate", { rate: slowdown })
    await evaluate(`(${noteHoldUps})(${holdUpMs})`)
    await press(playOrStopKey)
    const places = (await perform()) ?? []
    await press(playOrStopKey)
    await send("Emulation.setCPUThrottlingRate", { rate: 1 })
    await sleep(400)

    const { received, ...recorded } = JSON.parse(await evaluate("takeTape().then(JSON.stringify)"))
    const tape = withLeadIn(recorded)
    const [top, end] = [received[0], received.at(-1)]
    const stills = (await evaluate("stills")).filter(([from]) => from > top)
    const thrown = places.map((move, i) => ({ move, time: received[i + 1] }))
    const due = [...schedule(phrase, top, end, stills), ...thrown].sort((a, b) => a.time - b.time)

    // A ball that's due just as the book stops may go either way.
    const { starts, strays, knocks } = findKnocks(tape, due.map((it) => ({ ...it, time: it.time - limitMs })))
    const errors = starts.map((start, i) => tape.times[start / blockSize] - due[i].time)
    const owed = due.filter(({ time }) => time < end - onTimeMs).length
    report(`${name}: ${starts.length} knocks, from ${Math.min(...errors)} to ${Math.max(...errors)} ms late`, [
      ...(starts.length < owed ? [`only ${starts.length} of ${owed} knocks were heard`] : []),
      ...(strays.length ? [`${strays.length} sounds weren't the knock that was due`] : []),
      ...(errors.some((ms) => Math.abs(ms) > limitMs) ? ["a knock wasn't on time"] : []),
      ...harshness(tape, knocks),
      ...otherFaults(tape, knocks, starts),
    ])
  }

  const busyFrame = (ms) => evaluate(`new Promise(requestAnimationFrame).then(() => stayBusy(${ms}))`)

  await resize(1280, 800)
  await until(`"takeTape" in window`)

  // The first knock has to wait for the sound to wake, which can take a quarter of a second.
  await check("the very first press of Play", tune, { isAsleep: true, limitMs: 250 }, () => sleep(700))
  await check("128 balls a second", densest, {}, () => sleep(2200))
  await check("slowed four times", run, { slowdown: 4, limitMs: 50 }, () => sleep(3000))

  await check("on a busy page", run, {}, async () => {
    for (let i = 0; i < 12; i++) await busyFrame(120)
  })

  await check("in strict time", ragged, {}, () => sleep(2700))
  await check("128 balls a second, in strict time", densestInSteps, {}, () => sleep(2180))

  // Some switch falls just before each ball, when the sound has it but the page hasn't.
  await check("switched over and over", wavering, { limitMs: onTimeMs + 15 }, async () => {
    for (const end = Date.now() + 3000; Date.now() < end; ) await Promise.all([press(strictTimeKey), sleep(23)])
  })

  // Each key is on a place that has a knock booked, and falls between two of the book's balls.
  await check("with keys over it", tune, {}, async () => {
    const places = [2, 4, 8, 0]
    await sleep(300)
    for (const at of places) await Promise.all([press(keys[at]), sleep(500)])
    return places
  })

  // The page is too busy to bowl the ball that finds her, so only its booking can silence her.
  function* wrongHum(tape, knocks, starts) {
    const isHumming = (fromMs, toMs) => humOf(0, tape, knocks, ...[fromMs, toMs].map((ms) => starts[1] + Math.round((ms * tape.rate) / 1000))) > 0.008
    if (!isHumming(-100, 0)) yield "the sheep wasn't humming before her knock"
    if (isHumming(50, 130)) yield "the sheep hummed on after her knock"
  }
  await check("to a sheep", sparse, { otherFaults: wrongHum }, async () => {
    await sleep(4250)
    await busyFrame(350)
  })

  // One ball falls inside the hold-up's first quarter of a second, and the next well outside it.
  await check("through a hold-up", tune, {}, async () => {
    await sleep(330)
    await busyFrame(1000)
    await sleep(1100)
  })

  // The next ball has been booked by the time that the tab is hidden.
  await check("through a hidden tab", tune, {}, async () => {
    await sleep(300)
    await evaluate(`(${hide})(1000)`)
    await sleep(1000)
  })
})
