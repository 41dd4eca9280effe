#!/usr/bin/env node
// Runs and chords, played with real key and touch events, at full speed and on a slowed processor.
import { faultsOf } from "./support/judge.mjs"
import { dog, row } from "./support/keys.mjs"
import { withPlayer } from "./support/player.mjs"
import { report } from "./support/report.mjs"

const twelveASecond = 1000 / 12
const flock = { hasFlock: true }
const slowed = { slowdown: 4 }
const slowedFlock = { ...slowed, ...flock }

await withPlayer(async ({ record, press, touch }) => {
  async function check(name, setting, perform) {
    const tape = await record(setting, perform)
    report(name, faultsOf(tape))
    return tape
  }

  await check("slowed, two chords a second", slowed, () => press(Array(8).fill([0, 2, 4]), 500))
  await check("slowed, twenty notes a second", slowedFlock, () => press(Array.from({ length: 80 }, (_, i) => i % 11), 50))

  const { sheep, fielders } = await check("a sweep through the flock", flock, () => press(row, 20))
  report("eleven fielders after the sweep", sheep === 0 && fielders === 11 ? [] : [`${fielders}, and ${sheep} sheep`])

  await check("slowed, a run through the flock", slowedFlock, () => press(row, twelveASecond))
  await check("slowed, the same run by touch", slowedFlock, () => touch(row, twelveASecond))
  await check("all eleven keys together", flock, () => press([row], 200))
  await check("slowed, the dog in the middle of a run", slowedFlock, () => press([0, 1, 2, dog, 0, 1, 2], twelveASecond))
})
