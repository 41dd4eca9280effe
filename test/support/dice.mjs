// Random numbers that a seed repeats.

// A script can be given other seeds as its arguments.
export const seedsOr = (usual) => (process.argv.length > 2 ? process.argv.slice(2).map(Number) : usual)

// Gives a function that draws a whole number below its limit.
export const diceOf = (seed) => (limit) => Math.floor((limit * (seed = (Math.imul(seed, 747796405) + 2891336453) >>> 0)) / 2 ** 32)
