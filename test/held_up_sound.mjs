#!/usr/bin/env node
// Knocks that can't be heard when they're played mustn't be saved up, to land in one thud.
import { report } from "./support/judge.mjs"
import { withOutages } from "./support/outage.mjs"
import { row } from "./support/player.mjs"

await withOutages(async ({ evaluate, press, listen, faultsUnlessHeard }) => {
  for (const at of row) await press(at)
  await evaluate("release()")
  await listen()
  await press(4)
  report("a scale that's played while the mixer downloads", await faultsUnlessHeard([4]))
})
