// What has to be true of the sound, whatever was played.
import { blockSize, ceiling, findKnocks, heightOf, humOf, isAtCeiling, lastHum, mixWithout, pitches, recoveryMs } from "./hearing.mjs"
import { dog, row } from "./keys.mjs"

const audibleHum = 0.008

export function faultsOf(tape) {
  if (tape.received.length !== tape.moves.length) return [`the page received ${tape.received.length} of ${tape.moves.length} moves`]
  const moves = tape.moves.map((move, i) => ({ move, time: tape.received[i] }))
  const throws = moves.filter(({ move }) => move !== dog)
  const { starts, strays, knocks } = findKnocks(tape, throws)
  if (starts.length < throws.length) return [`only ${starts.length} of ${throws.length} knocks were heard`]

  // The dog has no knock, so he's timed from the last block before he's called.
  for (const it of moves) {
    it.start = it.move === dog ? blockSize * tape.times.findLastIndex((time) => time < it.time) : starts.shift()
  }
  return [
    ...(strays.length ? [`${strays.length} sounds weren't the knock that was due`] : []),
    ...lateKnocks(tape, throws),
    ...(tape.hasFlock ? wrongHums(tape, moves, knocks) : []),
    ...harshness(tape, knocks),
  ]
}

const timeOf = (tape, sample) => tape.times[Math.floor(sample / blockSize)]
const touchesOf = (tape) => [...tape.left.keys()].filter((i) => isAtCeiling(tape, i))
const onTimeMs = (tape) => (tape.slowdown === 1 ? 30 : 50)

function* lateKnocks(tape, throws) {
  const late = throws.map(({ start, time }) => timeOf(tape, start) - time).filter((ms) => ms > onTimeMs(tape))
  if (late.length) yield `${late.length} of ${throws.length} knocks were late, by up to ${Math.max(...late)} ms`
}

// A hum has 50 ms to fade, from the start of her knock or from when the dog is due.
function* wrongHums(tape, moves, knocks) {
  const samples = (ms) => Math.round((ms * tape.rate) / 1000)
  const flock = row.map((at) => {
    const { move, start } = moves.find(({ move }) => move === at || move === dog) ?? { start: Infinity }
    return { at, humsUntil: start, goneBy: start + samples(move === dog ? onTimeMs(tape) + 50 : 50) }
  })

  const overrun = lastHum(tape, knocks) - Math.max(...flock.map(({ goneBy }) => goneBy))
  if (overrun > 0) yield `the flock fell silent ${Math.ceil((1000 * overrun) / tape.rate)} ms late`

  const listen = samples(120)
  const touches = touchesOf(tape)
  for (const from of [...flock.map(({ goneBy }) => goneBy).filter(Number.isFinite), tape.left.length - listen]) {
    // One hum can't be told from the knocks while they're turned down.
    const to = from + listen
    if (touches.some((touch) => from - samples(recoveryMs) < touch && touch < to)) continue

    for (const { at, humsUntil, goneBy } of flock) {
      const isHeard = (mix) => humOf(at, tape, knocks, from, to, mix) > audibleHum
      const singers = flock.filter((sheep) => sheep.goneBy > from && hasHarmonicAt(pitches[sheep.at], pitches[at]))
      if (singers.length === 0 && isHeard()) yield `sheep ${at} hummed on without her place`

      // A lower sheep's overtone beats against her note, and can cancel it in the sum of the ears.
      const isHeardPast = (other) => other.at !== at && isHeard(mixWithout(other.at, at))
      if (humsUntil >= to && !isHeard() && !singers.some(isHeardPast)) yield `sheep ${at} was silent in her place`
    }
  }
}

const hasHarmonicAt = (voice, hertz) => [1, 2, 3, 4].some((harmonic) => Math.abs(harmonic * voice - hertz) < 20)

// A wave that's turned down leaves the ceiling as soon as it starts to fall. One that's clipped
// spends half of its time there falling. A hum moves a crest by a few samples, which is allowed for.
export function* harshness(tape, knocks) {
  if ([tape.left, tape.right].some((ear) => ear.some((sample) => Math.abs(sample) > ceiling))) {
    yield "a sample passed three quarters of full scale"
  }

  const touches = touchesOf(tape)
  const falling = touches.filter((i) => heightOf(knocks, i) < heightOf(knocks, i - 1))
  if (falling.length > 8 + touches.length / 4) yield "the wave was clipped"
}
