// The page's keys, as Chromium is told of them.

// A move is the number of a place, or the dog.
export const dog = 11
export const row = [0, 1, 2, 3, 4, 5, 6, 7, 8, 9, 10]

// Each move's key.
export const keys = [
  ...[..."asdfghjkl"].map((key) => ({ key, code: `Key${key.toUpperCase()}` })),
  { key: ";", code: "Semicolon" },
  { key: "'", code: "Quote" },
  { key: "Escape", code: "Escape" },
]

export const [recordKey, playOrStopKey, strictTimeKey] = ["1", "2", "3"].map((key) => ({ key, code: `Digit${key}` }))
