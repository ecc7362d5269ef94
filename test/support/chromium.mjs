// Serves the built site, and drives it in a Chromium of its own, through the DevTools protocol.
import { spawn, spawnSync } from "node:child_process"
import fs from "node:fs"
import http from "node:http"
import os from "node:os"
import path from "node:path"
import { setTimeout as sleep } from "node:timers/promises"

export const chromium = [process.env.CHROME, process.env.CHROME_PATH, "chromium", "google-chrome"]
  .find(name => name && spawnSync(name, ["--version"]).status === 0)

const content_types = { ".html": "text/html", ".js": "text/javascript", ".css": "text/css" }

async function serve(site) {
  const server = http.createServer((request, response) => {
    const file = path.join(site, request.url === "/" ? "index.html" : path.normalize(request.url))
    if (!fs.existsSync(file)) return response.writeHead(404).end()
    response.writeHead(200, { "content-type": content_types[path.extname(file)] ?? "text/plain" })
    response.end(fs.readFileSync(file))
  })
  await new Promise(resolve => server.listen(0, "127.0.0.1", resolve))
  return server
}

// Returns a function that sends a command, and waits for its result.
function connect(browser) {
  const waiting = new Map()
  let last_id = 0, unread = ""
  browser.stdio[4].setEncoding("utf8").on("data", text => {
    const messages = (unread + text).split("\0")
    unread = messages.pop()
    for (const message of messages.map(each => JSON.parse(each))) waiting.get(message.id)?.(message)
  })
  browser.on("exit", () => waiting.forEach(answer => answer({ error: { message: "Chromium quit" } })))
  return (method, params = {}, sessionId) => new Promise((resolve, reject) => {
    waiting.set(++last_id, ({ error, result }) =>
      error ? reject(Error(`${method}: ${error.message}`)) : resolve(result))
    browser.stdio[3].write(JSON.stringify({ id: last_id, method, params, sessionId }) + "\0")
  })
}

// Calls `steps` with a blank tab, and closes the browser afterward, or after three minutes.
export async function with_tab(site, steps) {
  const server = await serve(site)
  const profile = fs.mkdtempSync(path.join(os.tmpdir(), "gorge-"))
  const browser = spawn(
    chromium,
    ["--headless", "--no-sandbox", "--remote-debugging-pipe", `--user-data-dir=${profile}`],
    { stdio: ["ignore", "ignore", "ignore", "pipe", "pipe"], timeout: 180_000 },
  )
  const closed = new Promise(resolve => browser.on("close", resolve))
  const send_to_browser = connect(browser)
  try {
    const { targetId } = await send_to_browser("Target.createTarget", { url: "about:blank" })
    const { sessionId } = await send_to_browser("Target.attachToTarget", { targetId, flatten: true })
    const send = (method, params) => send_to_browser(method, params, sessionId)
    await send("Page.enable")
    await steps({
      address: `http://127.0.0.1:${server.address().port}/`,
      send,
      send_to_browser,
      async evaluate(expression) {
        const reply = await send("Runtime.evaluate", { expression, returnByValue: true, awaitPromise: true })
        if (reply.exceptionDetails) throw Error(reply.result.description)
        return reply.result.value
      },
    })
  } finally {
    // If it were killed, its helpers could go on writing to the profile. It may quit before it answers.
    if (browser.exitCode === null && !browser.signalCode) send_to_browser("Browser.close").catch(() => {})
    await closed
    server.close()
    await fs.promises.rm(profile, { recursive: true, force: true, maxRetries: 10 })
  }
}

export async function until(what, condition) {
  const deadline = Date.now() + 30_000
  while (!(await condition())) {
    if (Date.now() > deadline) throw Error(`gave up waiting until ${what}`)
    await sleep(100)
  }
}
