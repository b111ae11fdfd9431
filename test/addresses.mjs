#!/usr/bin/env node
// Opens the built page in Chromium, at addresses that a page test can't give it.
import assert from "node:assert/strict"
import { spawn } from "node:child_process"
import { once } from "node:events"
import { mkdtemp, readFile, rm } from "node:fs/promises"
import { createServer } from "node:http"
import { tmpdir } from "node:os"
import { extname, join } from "node:path"
import { setTimeout as sleep } from "node:timers/promises"

const types = { ".html": "text/html", ".js": "text/javascript", ".svg": "image/svg+xml" }
const server = createServer(async (request, response) => {
  const path = request.url.split("?")[0].replace(/\/$/, "/index.html")
  const body = await readFile(join(process.env.SITE, path)).catch(() => null)
  response.writeHead(body ? 200 : 404, { "content-type": types[extname(path)] ?? "text/plain" })
  response.end(body)
})
await once(server.listen(0, "127.0.0.1"), "listening")
const host = `127.0.0.1:${server.address().port}`

const profile = await mkdtemp(join(tmpdir(), "addresses-"))
const sandbox = process.getuid() == 0 ? ["--no-sandbox"] : [] // It can't start one as root.
const chromium = spawn(
  process.env.CHROME_PATH ?? process.env.CHROME ?? "chromium",
  ["--headless", ...sandbox, "--remote-debugging-pipe", `--user-data-dir=${profile}`],
  { stdio: ["ignore", "ignore", "ignore", "pipe", "pipe"], timeout: 300_000 },
)

// Chromium's messages are JSON, each ended by a zero byte.
const waiting = new Map()
let unread = ""
chromium.stdio[4].setEncoding("utf8").on("data", text => {
  const messages = (unread + text).split("\0")
  unread = messages.pop()
  for (const reply of messages.map(it => JSON.parse(it))) waiting.get(reply.id)?.(reply)
})

async function send(method, params, sessionId) {
  const id = waiting.size + 1
  chromium.stdio[3].write(JSON.stringify({ id, method, params, sessionId }) + "\0")
  return (await new Promise(resolve => waiting.set(id, resolve))).result
}

// Opens a tab with nothing saved, and gives a way to run code in it. `setup` runs before the page.
async function open(url, setup = "") {
  const { browserContextId } = await send("Target.createBrowserContext")
  const { targetId } = await send("Target.createTarget", { url: "about:blank", browserContextId })
  const { sessionId } = await send("Target.attachToTarget", { targetId, flatten: true })
  await send("Page.enable", {}, sessionId)
  await send("Page.addScriptToEvaluateOnNewDocument", { source: setup }, sessionId)
  await send("Page.navigate", { url }, sessionId)
  return async expression => (await send("Runtime.evaluate", { expression }, sessionId))?.result.value
}

async function expect(tab, expression, wanted) {
  const deadline = Date.now() + 20_000
  while ((await tab(expression)) !== wanted && Date.now() < deadline) await sleep(50)
  assert.equal(await tab(expression), wanted, `${expression}, at ${await tab("document.URL")}`)
}

const text = selector => `document.querySelector("${selector}")?.textContent ?? ""`
const button = label => `[...document.querySelectorAll("button")].find(it => it.textContent == "${label}")`

async function click(tab, label) {
  await expect(tab, `${button(label)} != null`, true)
  await tab(`${button(label)}.click()`)
}

const linkS = "p=xY2xxG3-R6xxO4O4-V4R6xO4x-B6xR6xY2-B6xxB6x"
const noteCopies = "navigator.clipboard.writeText = async text => { window.copied = text }"

// A browser may refuse to change the address at all.
const refuseChanges = `History.prototype.replaceState = () => { throw new DOMException("", "SecurityError") }`

const links = [
  { query: "", heading: "1. Round the Back", notice: "", copy: "p=xxV2x-xY4B4x-R2xG4R2-G4xV2x" },
  { query: linkS, heading: "Uncharted", notice: "", copy: linkS },
  {
    query: "p=hello",
    heading: "1. Round the Back",
    notice: "This link can't be played. It's garbled, or its clues are missing.",
    copy: "p=xxV2x-xY4B4x-R2xG4R2-G4xV2x",
  },
]

async function check(link, user, path, fragment, isRefused) {
  const search = link.query && `?${link.query}`
  const setup = `${noteCopies}; ${isRefused ? refuseChanges : ""}`
  const tab = await open(`http://${user}${host}${path}${search}${fragment}`, setup)
  await expect(tab, text(".heading h2"), link.heading)
  await expect(tab, `(${text(".toast")}).replace("×", "").trim()`, link.notice)
  await expect(tab, "document.URL", `http://${user}${host}${path}${isRefused ? search : ""}${fragment}`)
  await click(tab, "Puzzles")
  await click(tab, "Copy link")
  await expect(tab, "window.copied", `http://${host}${path}?${link.copy}`)
  await expect(tab, `document.body.innerText.includes("Something went wrong")`, false)
}

try {
  for (const link of links) {
    await check(link, "me:pw@", "/", "", false)
    await check(link, "me@", "/index.html", "#a\\b", false)
    await check(link, "m%40e:p%3Aw@", "//", "#?p=x", false)
    await check(link, "", "/", "#top", true)
  }
} finally {
  send("Browser.close")
  await once(chromium, "close")
  server.close()
  await rm(profile, { recursive: true, force: true, maxRetries: 5 })
}
