#!/usr/bin/env node
// Page tests have no real worker, so they can't hold up its script. This plays the built site in
// Chromium, from a server that goes bad once the page has loaded.
import assert from "node:assert/strict"
import { spawn } from "node:child_process"
import { once } from "node:events"
import { existsSync, mkdtempSync, readFileSync, rmSync } from "node:fs"
import { createServer } from "node:http"
import { tmpdir } from "node:os"
import { extname, join } from "node:path"
import { setTimeout as sleep } from "node:timers/promises"

const types = { ".html": "text/html", ".js": "text/javascript", ".svg": "image/svg+xml" }

// Each way for the server to answer, given the response, the file and how many scripts it has sent.
const networks = {
  good: (response, file) => response.end(file),
  silent: () => {},
  late: (response, file) => setTimeout(() => response.end(file), 10_000),
  slow: (response, file) => setTimeout(() => response.end(file), 350),
  stalling: (response, file) => response.write(file.subarray(0, file.length / 2)),
  fading: (response, file, scripts) => scripts < 2 && response.end(file),
  dropping: response => response.destroy(),
  failing: response => response.writeHead(503).end(),
  intercepted: response => response.end("<h1>Sign in to this network</h1>"),
}

async function serve() {
  const site = { network: "good" }
  let scripts = 0
  const server = createServer((request, response) => {
    const path = join(process.env.SITE, request.url === "/" ? "index.html" : request.url)
    if (!existsSync(path)) return response.writeHead(404).end()
    response.setHeader("content-type", types[extname(path)] ?? "text/plain")
    response.setHeader("cache-control", "no-store")
    networks[site.network](response, readFileSync(path), scripts)
    if (extname(path) === ".js") scripts++
  })
  await once(server.listen(0, "127.0.0.1"), "listening")
  site.address = `http://127.0.0.1:${server.address().port}/`
  return site
}

const profile = mkdtempSync(join(tmpdir(), "inky-die-"))
const flags = ["--headless", "--remote-debugging-pipe", `--user-data-dir=${profile}`]
if (process.getuid() === 0) flags.push("--no-sandbox") // Chromium won't run as root with one.
const chromium = spawn(process.env.CHROME ?? process.env.CHROME_PATH ?? "chromium", flags, {
  stdio: ["ignore", "ignore", "ignore", "pipe", "pipe"],
})

const waiting = []
let unread = ""
chromium.stdio[4].setEncoding("utf8").on("data", text => {
  const messages = (unread + text).split("\0")
  unread = messages.pop()
  for (const message of messages.map(one => JSON.parse(one))) waiting[message.id]?.(message)
})

// Sends Chromium a command of the DevTools protocol.
async function send(method, params = {}, sessionId) {
  const id = waiting.length
  const reply = new Promise(resolve => waiting.push(resolve))
  chromium.stdio[3].write(JSON.stringify({ id, method, params, sessionId }) + "\0")
  const { result, error } = await reply
  assert.ifError(error ?? result.exceptionDetails?.exception.description)
  return result
}

async function until(condition) {
  const deadline = performance.now() + 20_000
  while (!(await condition())) {
    assert(performance.now() < deadline, `20 seconds weren't enough for ${condition}`)
    await sleep(20)
  }
}

// Loads the game on a sheet, with nothing else saved or cached.
async function openSheet(number) {
  const site = await serve()
  const { browserContextId } = await send("Target.createBrowserContext")
  const { targetId } = await send("Target.createTarget", { url: site.address, browserContextId })
  const { sessionId } = await send("Target.attachToTarget", { targetId, flatten: true })
  const run = async (code, ...values) => {
    const expression = `(${code})(...${JSON.stringify(values)})`
    const reply = await send("Runtime.evaluate", { expression, returnByValue: true }, sessionId)
    return reply.result.value
  }

  const tab = {
    site,
    texts: css => run(css => [...document.querySelectorAll(css)].map(it => it.textContent), css),
    report: async () => (await tab.texts(".report")).join(""),
    click: label => run(label => {
      const buttons = [...document.querySelectorAll("button")]
      buttons.find(it => (it.ariaLabel ?? it.textContent) === label).click()
    }, label),
    set: (dial, setting) => run((dial, setting) => {
      const slider = document.getElementById(`dial-${dial}`)
      slider.value = setting
      slider.dispatchEvent(new Event("input", { bubbles: true }))
    }, dial, setting),
    throwDie: async () => {
      await tab.click("Throw")
      await run(() => { // F skips to the end.
        const press = new KeyboardEvent("keydown", { key: "f", bubbles: true })
        document.querySelector("main").dispatchEvent(press)
      })
      await until(async () => (await tab.report()) !== "Rolling…")
    },
    everything: () => run(() => {
      return [document.body.innerText, localStorage.progress, localStorage["set-ups"]]
    }),
    close: () => send("Target.disposeBrowserContext", { browserContextId }),
  }

  await until(() => run(() => document.readyState === "complete" && location.protocol === "http:"))
  for (let sheet = 1; sheet < number; sheet++) await tab.click("Go on a sheet")
  return tab
}

async function askForHint(tab) {
  const start = performance.now()
  await tab.click("Hint")
  await until(async () => (await tab.report()) !== "Thinking…")
  const ms = Math.round(performance.now() - start)
  assert(ms < 2000, `on a ${tab.site.network} network, a hint took ${ms} ms`)
  return tab.report()
}

// This is case 6 of the ticket "Five places where the page misleads me or gets in my way".
async function finishFourthSheet(network) {
  const tab = await openSheet(4)
  tab.site.network = network
  await tab.set("place", -21)
  await tab.set("tumble", 8)
  await tab.click("Turn clockwise")
  await tab.throwDie()
  assert.deepEqual(await tab.texts(".tag"), ["A 10/17"])
  assert.equal(await askForHint(tab), "Add 7 to A. It takes 1 throw from here, which is within par.")
  if (network === "late") {
    const before = await tab.everything()
    await sleep(11_000)
    assert.deepEqual(await tab.everything(), before)
  }

  for (let press = 0; press < 2; press++) await askForHint(tab)
  await tab.throwDie()
  assert.deepEqual(await tab.texts(".tag"), ["A 17/17"])
  assert.equal((await tab.texts(".earned")).length, 2)
  await tab.close()
}

// Follows the hints on the sheet with the longest search, and returns all that the page said. The
// network goes bad before this turn. Dropping a hint ends its worker, so the next needs a new one.
async function finishTwelfthSheet(network, badTurn) {
  const tab = await openSheet(12)
  const said = []
  await tab.set("place", -20)
  await tab.throwDie()
  for (let turn = 0; turn < 4; turn++) {
    if (turn === badTurn) tab.site.network = network
    if (turn === 1) {
      for (const label of ["Hint", "Go back a sheet", "Go on a sheet"]) await tab.click(label)
    }

    for (let press = 0; press < 3; press++) said.push(await askForHint(tab))
    said.push(await tab.texts(".reading"))
    await tab.throwDie()
  }

  assert.deepEqual(await tab.texts(".outcome h2"), ["Solved in 5 throws"])
  said.push(await tab.everything())
  await tab.close()
  return said
}

try {
  const expected = await finishTwelfthSheet("good", 0)
  for (const network of Object.keys(networks)) {
    if (network !== "good") assert.deepEqual(await finishTwelfthSheet(network, 0), expected)
  }

  assert.deepEqual(await finishTwelfthSheet("silent", 1), expected)
  for (const network of ["good", "late", "silent"]) await finishFourthSheet(network)
} catch (error) {
  console.error(error)
  process.exitCode = 1
}

chromium.kill()
await once(chromium, "exit")
rmSync(profile, { recursive: true, force: true, maxRetries: 5 })
process.exit()
