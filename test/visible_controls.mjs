#!/usr/bin/env node
// Looks at Chromium's own pixels, to check that the controls show what a player needs to know.
import { withPage } from "./support/chromium.mjs"
import { keys, strictTimeKey } from "./support/keys.mjs"
import { report } from "./support/report.mjs"

const tabKey = { key: "Tab", code: "Tab", windowsVirtualKeyCode: 9 }

const schemes = {
  "the page's colours": [],
  "light high contrast": [{ name: "forced-colors", value: "active" }],
  "dark high contrast": [{ name: "forced-colors", value: "active" }, { name: "prefers-color-scheme", value: "dark" }],
}

// This runs in the page. Nothing is animated, and the field's time stops at the umpire's first solo.
function keepStill() {
  stillAnimations()

  const nextFrame = requestAnimationFrame
  window.fieldMs = 0
  window.requestAnimationFrame = (draw) => document.querySelector(".soloist") || nextFrame(() => draw((fieldMs += 250)))
}

// This runs in the page too. A mere repaint shifts some edges a little, which doesn't count.
async function clearlyChangedPixels(...pictures) {
  const [a, b] = await Promise.all(
    pictures.map(async (picture) => {
      const bitmap = await createImageBitmap(new Blob([Uint8Array.from(atob(picture), (byte) => byte.charCodeAt(0))]))
      const pen = new OffscreenCanvas(bitmap.width, bitmap.height).getContext("2d")
      pen.drawImage(bitmap, 0, 0)
      return pen.getImageData(0, 0, bitmap.width, bitmap.height).data
    }),
  )
  return a.filter((green, i) => i % 4 === 1 && Math.abs(green - b[i]) > 80).length
}

await withPage(keepStill, async ({ send, evaluate, until, count, press }) => {
  const picture = async () => (await send("Page.captureScreenshot", { optimizeForSpeed: true })).data
  const lookAlike = async (a, b) => !((await evaluate(`(${clearlyChangedPixels})("${a}", "${b}")`)) > 100)

  async function unseenChoices() {
    const faults = []
    for (const group of ["tuning", "patience", "habit"]) {
      const looks = []
      for (let i = (await count(`[name=${group}]`)) - 1; i >= 0; i--) {
        await evaluate(`document.querySelectorAll("[name=${group}]")[${i}].click()`)
        const box = await evaluate(`document.querySelector("footer").getBoundingClientRect().toJSON()`)
        looks.push((await send("Page.captureScreenshot", { clip: { ...box, scale: 1 } })).data)
      }
      for (const [i, look] of looks.entries()) {
        if (await lookAlike(look, looks.at(i - 1))) faults.push(`the chosen ${group} doesn't show`)
      }
    }

    const off = await picture()
    await press(strictTimeKey)
    if (await lookAlike(await picture(), off)) faults.push("strict time doesn't show")
    await press(strictTimeKey)
    return faults
  }

  async function unseenFocus() {
    const faults = []
    await evaluate("document.activeElement.blur()")
    const unfocused = await picture()
    await evaluate(`document.querySelector(".place").focus()`)
    for (let stop = 0; stop < (await count(".place, [type=radio]:checked, [role=switch], button")); stop++) {
      if (stop > 0) await press(tabKey)
      if (await lookAlike(await picture(), unfocused)) faults.push(`the focus doesn't show at stop ${stop}`)
    }
    await evaluate("document.activeElement.blur()")
    if (!(await lookAlike(await picture(), unfocused))) faults.push("the page didn't keep still")
    return faults
  }

  await until("window.fieldMs > 0")
  await press(keys[0])
  await until(`document.querySelector(".soloist") !== null`)
  for (const [name, features] of Object.entries(schemes)) {
    await send("Emulation.setEmulatedMedia", { features })
    report(`in ${name}, each choice and the focus show`, [...(await unseenChoices()), ...(await unseenFocus())])
  }
})
