// The scripts' own code for a link, which is kept apart from the page's. keepsake.stet has the format.
import { crc32 } from "node:zlib"

// In Noon, with the least patience. A ball is a time and a place.
export function codeOf({ lengthMs, balls, isStrict }) {
  const pair = (number) => [number >> 8, number & 255]
  const bytes = Buffer.from([1, 0, 0, isStrict ? 128 : 0, ...pair(lengthMs), ...balls.flatMap(([ms, at], i) => [...pair(ms), 2 * at + (i === 0)])])
  const check = crc32(bytes)
  return Buffer.from([...bytes, ...pair(check >>> 16), ...pair(check & 65535)]).toString("base64url")
}

export const placesIn = (code) => [...Buffer.from(code, "base64url").subarray(6, -4)].filter((_, i) => i % 3 === 2).map((mark) => mark >> 1)
