// Picks out the knocks and the hums in a tape of the page's real output, in Noon.
export const blockSize = 128
export const ceiling = 0.75
export const recoveryMs = 400
export const pitches = [120, 135, 150, 180, 200, 240, 270, 300, 360, 400, 480].map((pitch) => (196 * pitch) / 120)

const sum = (items, f) => items.reduce((total, item, i) => total + f(item, i), 0)

// How much of a place's sound goes to each ear.
const panOf = (at) => [Math.cos, Math.sin].map((share) => share(((0.15 + 0.07 * at) * Math.PI) / 2))

export const heightOf = ([left, right], i) => Math.max(Math.abs(left[i]), Math.abs(right[i]))
export const isAtCeiling = ({ left, right }, i) => heightOf([left, right], i) >= ceiling

// What a place's knock should sound like, in each ear.
function knockOf(at, rate) {
  const note = pitches[at]
  const modes = [
    [note, 0.24, 0.095], [2 * note, 0.07, 0.05], [3 * note, -0.06, 0.03], [4.02 * note, 0.05, 0.018],
    [1130, 0.1, 0.007], [1870, -0.08, 0.005], [3310, 0.06, 0.002],
  ]
  const wave = Float64Array.from({ length: 0.8 * rate }, (_, i) => {
    const time = (i + 1) / rate
    return sum(modes, ([hertz, strength, decay]) => strength * Math.exp(-time / decay) * Math.sin(2 * Math.PI * hertz * time))
  })
  return panOf(at).map((share) => wave.map((sample) => share * sample))
}

// findKnocks can't look in a tape's first block, so this puts a silent one ahead of it.
export function withLeadIn({ left, right, times, rate }) {
  const leadIn = Array(blockSize).fill(0)
  return { left: leadIn.concat(left), right: leadIn.concat(right), times: [0, ...times], rate }
}

// The fourth difference. It all but removes a hum, and leaves the corner where a knock starts.
const edge = (wave, i) => wave[i] - 4 * wave[i - 1] + 6 * wave[i - 2] - 4 * wave[i - 3] + wave[i - 4]

// The whole flock leaves a misfit of up to 0.0003, and the softest knock leaves 0.007.
const strayMisfit = 0.002

// How much of a block's edges `knocks` leaves unexplained, and about how far they're turned down
// by its end. They're turned down wherever the tape touches the ceiling, by an amount that the hums
// have a say in, so each stretch between two touches is fitted with a gain near the expected one.
function explain(tape, knocks, start, gain) {
  const stretches = [{ gain, pairs: [] }]
  for (let i = start; i < start + blockSize; i++) {
    gain = Math.min(1, gain + 1000 / (recoveryMs * tape.rate))
    if (isAtCeiling(tape, i)) gain = Math.min(gain, ceiling / heightOf(knocks, i))
    if ([0, 1, 2, 3].some((back) => isAtCeiling(tape, i - back))) stretches.push({ gain, pairs: [] })
    else stretches.at(-1).pairs.push([edge(tape.left, i), edge(knocks[0], i)], [edge(tape.right, i), edge(knocks[1], i)])
  }

  const misfit = sum(stretches, ({ gain: expected, pairs }) => {
    const best = sum(pairs, ([heard, due]) => heard * due) / sum(pairs, ([, due]) => due * due) || 1
    const fitted = Math.min(1, expected * 1.3, Math.max(expected / 1.3, best))
    return sum(pairs, ([heard, due]) => (heard - fitted * due) ** 2)
  })
  return { misfit, gain }
}

// Finds the sample at which each of `throws` starts, by asking how many of those that are next in
// turn best explain each block. `knocks` is the sound of those that were found, and `strays` has
// the blocks in which something else began.
export function findKnocks(tape, throws) {
  const waves = pitches.map((_, at) => knockOf(at, tape.rate))
  const knocks = [tape.left, tape.right].map((ear) => new Float64Array(ear.length + tape.rate))
  const add = (some, start, length, sign) => {
    for (const { move } of some) {
      for (const ear of [0, 1]) waves[move][ear].subarray(0, length).forEach((sample, i) => (knocks[ear][start + i] += sign * sample))
    }
  }

  const starts = []
  const strays = []
  let gain = 1
  for (let block = 1; block < tape.times.length; block++) {
    const start = block * blockSize
    const waiting = throws.slice(starts.length).filter(({ time }) => time <= tape.times[block] + 1)
    const fits = [explain(tape, knocks, start, gain)]
    for (const next of waiting) {
      add([next], start, blockSize, 1)
      fits.push(explain(tape, knocks, start, gain))
    }
    add(waiting, start, blockSize, -1)

    const best = fits.reduce((a, b) => (b.misfit < a.misfit ? b : a))
    const begun = waiting.slice(0, fits.indexOf(best))
    add(begun, start, Infinity, 1)
    gain = best.gain
    starts.push(...begun.map(() => start))
    if (best.misfit > strayMisfit) strays.push(start)
  }
  return { starts, strays, knocks }
}

// A mix of the two ears that has none of the `other` place, and as much of this one as their sum has.
export function mixWithout(other, at) {
  const [[left, right], [otherLeft, otherRight]] = [at, other].map(panOf)
  const gain = (left + right) / (left * otherRight - right * otherLeft)
  return [gain * otherRight, -gain * otherLeft]
}

// The amplitude of one note between two samples, apart from the knocks, through a Hann window.
export function humOf(at, tape, knocks, from, to, mix = [1, 1]) {
  let [real, imaginary] = [0, 0]
  for (let i = from; i < to; i++) {
    const hum = mix[0] * (tape.left[i] - knocks[0][i]) + mix[1] * (tape.right[i] - knocks[1][i])
    const windowed = hum * (1 - Math.cos((2 * Math.PI * (i - from)) / (to - from)))
    real += windowed * Math.cos((2 * Math.PI * pitches[at] * i) / tape.rate)
    imaginary += windowed * Math.sin((2 * Math.PI * pitches[at] * i) / tape.rate)
  }
  return (2 * Math.hypot(real, imaginary)) / (to - from)
}

// The last sample that holds anything but the knocks. Turning them down doesn't change their
// balance between the ears, and a hum does.
export function lastHum({ left, right }, knocks) {
  return left.findLastIndex((_, i) => {
    const balance = Math.atan2(knocks[1][i], knocks[0][i])
    return Math.abs(left[i] * Math.sin(balance) - right[i] * Math.cos(balance)) > 0.001
  })
}
