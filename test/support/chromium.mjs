// Serves the built site on the loopback address, and drives Chromium over its debugging pipe.
import { spawn } from "node:child_process"
import { once } from "node:events"
import { existsSync, mkdtempSync, readFileSync, rmSync, writeFileSync } from "node:fs"
import { createServer } from "node:http"
import { tmpdir } from "node:os"
import { delimiter, extname, join } from "node:path"
import { setTimeout as sleep } from "node:timers/promises"
import { addTools } from "./in_page.mjs"
import { pageOf } from "./page.mjs"

const types = { ".html": "text/html", ".js": "text/javascript", ".css": "text/css" }

const chromium =
  process.env.CHROME_PATH ||
  process.env.PATH.split(delimiter).map((folder) => join(folder, "chromium")).find(existsSync)

// The page only loads scripts from its own site, so the tests' recorder is served there too.
function serve(request, response) {
  const [path] = request.url.split("?")
  const folder = path === "/recorder.js" ? import.meta.dirname : process.env.SITE
  const file = join(folder, path === "/" ? "index.html" : path)
  if (!existsSync(file)) return response.writeHead(404).end()
  response.writeHead(200, { "content-type": types[extname(file)] }).end(readFileSync(file))
}

function connect(browser) {
  const waiting = []
  let unread = ""
  browser.stdio[4].setEncoding("utf8").on("data", (text) => {
    const messages = (unread + text).split("\0")
    unread = messages.pop()
    for (const { id, result } of messages.map((json) => JSON.parse(json))) waiting[id]?.(result)
  })
  return (method, params, sessionId) =>
    new Promise((resolve) => {
      const id = waiting.push(resolve) - 1
      browser.stdio[3].write(JSON.stringify({ id, method, params, sessionId }) + "\0")
    })
}

// The scripts are started side by side, and one's browser can starve another's audio thread. So they
// take turns to hold a port, which is freed however a script ends. If some other program has it, they
// go ahead after ten minutes.
async function waitForTurn() {
  for (const deadline = Date.now() + 600_000; Date.now() < deadline; await sleep(200)) {
    try {
      return await once(createServer().listen(19611, "127.0.0.1").unref(), "listening")
    } catch (error) {
      if (error.code !== "EADDRINUSE") throw error
    }
  }
}

// Runs `preload` in the page before its own script, and then passes `use` the tools of page.mjs.
export async function withPage(preload, use) {
  if (!chromium) return writeFileSync(process.env.SKIP_FILE, "Chromium wasn't found.")

  await waitForTurn()
  const server = createServer(serve).listen(0, "127.0.0.1").unref()
  const profile = mkdtempSync(join(tmpdir(), "sheep-"))
  const flags = ["--headless", "--no-sandbox", "--mute-audio", "--remote-debugging-pipe"]
  const browser = spawn(chromium, [...flags, `--user-data-dir=${profile}`], {
    stdio: ["ignore", "ignore", "ignore", "pipe", "pipe"],
    timeout: 180_000,
  })
  const exited = once(browser, "exit")
  const send = connect(browser)
  try {
    const { targetId } = await send("Target.createTarget", { url: "about:blank" })
    const { sessionId } = await send("Target.attachToTarget", { targetId, flatten: true })
    const page = pageOf((method, params) => send(method, params, sessionId), `http://127.0.0.1:${server.address().port}/`)
    await page.send("Page.enable")
    await page.preload(addTools)
    await page.preload(preload)
    await page.send("Page.navigate", { url: page.home })
    await use(page)
  } finally {
    send("Browser.close")
    await exited
    rmSync(profile, { recursive: true, force: true, maxRetries: 10 })
  }
}
