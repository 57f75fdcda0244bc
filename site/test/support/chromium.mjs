// Serves the built site, and plays it in Chromium, for what a page test can't see.
import assert from "node:assert/strict"
import { spawn } from "node:child_process"
import { once } from "node:events"
import { existsSync, mkdtempSync, readFileSync, rmSync } from "node:fs"
import { createServer } from "node:http"
import { tmpdir } from "node:os"
import { extname, join } from "node:path"
import { setTimeout as sleep } from "node:timers/promises"

const types = { ".html": "text/html", ".js": "text/javascript", ".svg": "image/svg+xml" }

async function serve() {
  // A test can replace this, to answer badly.
  const site = { answer: (response, file) => response.end(file) }
  let scripts = 0
  const server = createServer((request, response) => {
    const path = join(process.env.SITE, request.url === "/" ? "index.html" : request.url)
    if (!existsSync(path)) return response.writeHead(404).end()
    response.setHeader("content-type", types[extname(path)] ?? "text/plain")
    response.setHeader("cache-control", "no-store")
    site.answer(response, readFileSync(path), scripts)
    if (extname(path) === ".js") scripts++
  })
  await once(server.listen(0, "127.0.0.1"), "listening")
  site.address = `http://127.0.0.1:${server.address().port}/`
  return site
}

const profile = mkdtempSync(join(tmpdir(), "inky-die-"))
const flags = ["--headless", "--remote-debugging-pipe", `--user-data-dir=${profile}`]
if (process.getuid() === 0) flags.push("--no-sandbox") // Chromium won't run as root with one.
const chromium = spawn(process.env.CHROME ?? process.env.CHROME_PATH ?? "chromium", flags, {
  stdio: ["ignore", "ignore", "ignore", "pipe", "pipe"],
})

const waiting = []
let unread = ""
chromium.stdio[4].setEncoding("utf8").on("data", text => {
  const messages = (unread + text).split("\0")
  unread = messages.pop()
  for (const message of messages.map(one => JSON.parse(one))) waiting[message.id]?.(message)
})

// Sends Chromium a command of the DevTools protocol.
async function send(method, params = {}, sessionId) {
  const id = waiting.length
  const reply = new Promise(resolve => waiting.push(resolve))
  chromium.stdio[3].write(JSON.stringify({ id, method, params, sessionId }) + "\0")
  const { result, error } = await reply
  assert.ifError(error ?? result.exceptionDetails?.exception.description)
  return result
}

export async function until(condition) {
  const deadline = performance.now() + 20_000
  while (!(await condition())) {
    assert(performance.now() < deadline, `20 seconds weren't enough for ${condition}`)
    await sleep(20)
  }
}

// Loads the game on a sheet, with nothing else saved or cached.
export async function openSheet(number) {
  const site = await serve()
  const { browserContextId } = await send("Target.createBrowserContext")
  const { targetId } = await send("Target.createTarget", { url: site.address, browserContextId })
  const { sessionId } = await send("Target.attachToTarget", { targetId, flatten: true })
  const run = async (code, ...values) => {
    const expression = `(${code})(...${JSON.stringify(values)})`
    const reply = await send("Runtime.evaluate", { expression, returnByValue: true }, sessionId)
    return reply.result.value
  }

  const tab = {
    site,
    run,
    send: (method, params) => send(method, params, sessionId),
    texts: css => run(css => [...document.querySelectorAll(css)].map(it => it.textContent), css),
    report: async () => (await tab.texts(".report")).join(""),
    click: label => run(label => {
      const buttons = [...document.querySelectorAll("button")]
      buttons.find(it => (it.ariaLabel ?? it.textContent) === label).click()
    }, label),
    set: (dial, setting) => run((dial, setting) => {
      const slider = document.getElementById(`dial-${dial}`)
      slider.value = setting
      slider.dispatchEvent(new Event("input", { bubbles: true }))
    }, dial, setting),
    throwDie: async () => {
      await tab.click("Throw")
      await run(() => { // F skips to the end.
        const press = new KeyboardEvent("keydown", { key: "f", bubbles: true })
        document.querySelector("main").dispatchEvent(press)
      })
      await until(async () => (await tab.report()) !== "Rolling…")
    },
    everything: () => run(() => {
      return [document.body.innerText, localStorage.progress, localStorage["set-ups"]]
    }),
    close: () => send("Target.disposeBrowserContext", { browserContextId }),
  }

  await until(() => run(() => document.readyState === "complete" && location.protocol === "http:"))
  for (let sheet = 1; sheet < number; sheet++) await tab.click("Go on a sheet")
  return tab
}

// Runs a script's tests, and then ends Chromium and the servers.
export async function runTests(tests) {
  try {
    await tests()
  } catch (error) {
    console.error(error)
    process.exitCode = 1
  }

  chromium.kill()
  await once(chromium, "exit")
  rmSync(profile, { recursive: true, force: true, maxRetries: 5 })
  process.exit()
}
