#!/usr/bin/env node
// A page test's browser always copies, and always has storage. This one is made to refuse.
import assert from "node:assert/strict"
import { withPage } from "./support/chromium.mjs"
import { keys, recordKey } from "./support/keys.mjs"
import { placesIn } from "./support/links.mjs"

// These run in the page. Each is given with the words that it should bring up.
const refusals = {
  "a clipboard that says no": ["wouldn't copy", () => {
    Clipboard.prototype.writeText = Clipboard.prototype.write = () => Promise.reject(new DOMException("", "NotAllowedError"))
    document.execCommand = () => false
  }],
  "no clipboard": ["wouldn't copy", () => delete Navigator.prototype.clipboard],
  "no storage": ["wouldn't save", () => {
    Object.defineProperty(window, "localStorage", { get() { throw new DOMException("", "SecurityError") } })
  }],
}

// So does this. It's a clipboard that can be told to work again.
function refuseUntilTold() {
  window.isRefusing = true
  document.execCommand = () => false
  Clipboard.prototype.writeText = async (text) => {
    if (isRefusing) throw new DOMException("", "NotAllowedError")
    window.copied = text
  }
}

await withPage(() => {}, async ({ home, evaluate, until, press, preload, untilDrawn, visit }) => {
  const textOf = (selector) => evaluate(`document.querySelector("${selector}")?.textContent`)
  const click = (label) => evaluate(`[...document.querySelectorAll("button")].find((it) => it.textContent === "${label}").click()`, { userGesture: true })

  await untilDrawn()

  // This comes first, since each of the other refusals lasts for as long as the browser.
  await evaluate(`(${refuseUntilTold})()`)
  await click("Copy link")
  await until(`document.querySelector(".slip") !== null`)
  assert.match(await textOf(".slip [role=alert]"), /wouldn't copy/)
  for (const key of [recordKey, keys[0], recordKey]) await press(key)
  await until("localStorage.scorebook !== undefined")
  const code = await evaluate("localStorage.scorebook")
  assert.deepEqual(placesIn(code), [0])
  await until(`document.querySelector("#link").value === "${home}?book=${code}"`)
  assert.match(await textOf(".slip [role=alert]"), /wouldn't copy/)
  await evaluate("window.isRefusing = false")
  await click("Copy link")
  await until(`document.querySelector(".slip") === null`)
  assert.match(await textOf(".toast"), /Link copied\./)
  assert.equal(await evaluate("window.copied"), `${home}?book=${code}`)
  console.log("ok: the notice of a refused copy outlasts a save, follows the book, and goes once a copy works")

  for (const [name, [words, refuse]] of Object.entries(refusals)) {
    await evaluate("localStorage.clear()")
    await preload(refuse)
    await visit(home)
    for (const key of [recordKey, keys[0], keys[2], recordKey]) await press(key)
    if (words === "wouldn't copy") await click("Copy link")
    await until(`document.querySelector(".slip") !== null`)
    assert.match(await textOf(".slip [role=alert]"), new RegExp(words))
    assert.equal(await textOf(".entry strong"), "Playing.")

    // One touch selects all of the link.
    const link = await evaluate(`document.querySelector("#link").click(), document.querySelector("#link").value`)
    assert.equal(await evaluate(`(it => it.selectionEnd - it.selectionStart)(document.querySelector("#link"))`), link.length)
    await click("Close")
    await until(`document.querySelector(".slip") === null`)

    await evaluate("localStorage.clear()")
    await visit(link)
    assert.match(await textOf(".entry span"), /^2 balls/)
    console.log(`ok: with ${name}, the page says so, plays on, and shows a link that works`)
  }
})
