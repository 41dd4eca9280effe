// The scripts' own code for a link, which is kept apart from the page's. keepsake.stet has the format.

export const placesIn = (code) => [...Buffer.from(code, "base64url").subarray(6, -4)].filter((_, i) => i % 3 === 2).map((mark) => mark >> 1)
