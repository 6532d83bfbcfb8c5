#!/usr/bin/env node
// Paper has every visit, however printing is started and from any page of the table. A page test
// can't read the paper, since printing is over by the time that a click on Print returns.
import assert from "node:assert/strict"
import { spawn } from "node:child_process"
import { once } from "node:events"
import { mkdtempSync, readFileSync, rmSync } from "node:fs"
import { createServer } from "node:http"
import { tmpdir } from "node:os"
import { extname, join } from "node:path"

// Bus 9 on a base of 7 days, as Set the dates leaves it on March 1, 2027.
const sheet = `{"bus":{"name":"Bus 9","usage":{"miles_a_day":100,"hours_a_day":10,"days_a_week":7},
  "visit_cost":100},"base":7,"start":"2027-03-01","jobs":{"all":[
  {"id":1,"name":"Major","limits":{"months":10},"price":1000},
  {"id":2,"name":"Oil","limits":{"miles":9000,"hours":800},"price":200,"included_in":1},
  {"id":3,"name":"Brakes","limits":{"miles":15000,"months":12},"price":300}]}}`

const mondays = Array.from({ length: 53 }, (_, week) =>
  new Date(Date.UTC(2027, 2, 1 + 7 * week)).toLocaleDateString("en-US", {
    weekday: "short", month: "short", day: "numeric", year: "numeric", timeZone: "UTC",
  }))

// This runs before the page's own script, so it hears first that the paper has been made.
const spy = `
  localStorage.setItem("garage-sheet", ${JSON.stringify(sheet)})
  Date.now = () => Date.UTC(2027, 2, 1, 9)
  window.dates = () => [...document.querySelectorAll(".visits .date")].map(it => it.textContent)
  window.papers = []
  addEventListener("afterprint", () => papers.push(dates()), true)`

const types = { ".html": "text/html", ".js": "text/javascript", ".css": "text/css" }
const server = createServer((request, response) => {
  const path = request.url === "/" ? "index.html" : request.url
  try {
    const body = readFileSync(join(process.env.SITE, path))
    response.writeHead(200, { "content-type": types[extname(path)] ?? "image/svg+xml" }).end(body)
  } catch {
    response.writeHead(404).end()
  }
}).listen(0, "127.0.0.1")
await once(server, "listening")

const profile = mkdtempSync(join(tmpdir(), "print-"))
const chromium = spawn(
  process.env.CHROME_PATH ?? process.env.CHROME ?? "chromium",
  [
    "--headless", "--no-sandbox", "--remote-debugging-pipe", "--lang=en-US",
    `--user-data-dir=${profile}`,

    // A preview would wait for someone to close it.
    "--disable-print-preview",
  ],
  {
    stdio: ["ignore", "ignore", "ignore", "pipe", "pipe"],
    env: { ...process.env, TZ: "UTC" },
    timeout: 120_000,
  },
)

const replies = new Map()
let unread = "", sessionId
chromium.stdio[4].setEncoding("utf8").on("data", text => {
  const messages = (unread + text).split("\0")
  unread = messages.pop()
  for (const message of messages.map(it => JSON.parse(it))) replies.get(message.id)?.(message)
})

async function send(method, params = {}) {
  const id = replies.size + 1
  chromium.stdio[3].write(JSON.stringify({ id, method, params, sessionId }) + "\0")
  const reply = await new Promise(resolve => replies.set(id, resolve))
  assert.ifError(reply.error ?? reply.result.exceptionDetails)
  return reply.result
}

async function read(expression) {
  return (await send("Runtime.evaluate", { expression, returnByValue: true })).result.value
}

async function expectSoon(expression, expected) {
  for (let tries = 0; tries < 200; tries++) {
    if (JSON.stringify(await read(expression)) === JSON.stringify(expected)) return
    await new Promise(resolve => setTimeout(resolve, 50))
  }

  assert.deepEqual(await read(expression), expected)
}

const click = label => read(`document.querySelector('[aria-label="${label}"]').click()`)

const waysToPrint = {
  "the toolbar's button": () => click("Print"),
  "the browser's own printing": () => send("Page.printToPDF"),
  "a script": () => read("window.print()"),
}

// Each print has a tab of its own, since Chromium ignores one that comes soon after another.
async function openTab() {
  sessionId = undefined
  const { targetId } = await send("Target.createTarget", { url: "about:blank" })
  sessionId = (await send("Target.attachToTarget", { targetId, flatten: true })).sessionId
  await send("Page.enable")
  await send("Page.addScriptToEvaluateOnNewDocument", { source: spy })
  await send("Page.navigate", { url: `http://127.0.0.1:${server.address().port}/` })
  await expectSoon("window.dates?.()", mondays.slice(0, 25))
}

try {
  for (const [way, print] of Object.entries(waysToPrint)) {
    for (const page of [1, 2, 3]) {
      console.log(`Printing by ${way}, from page ${page}`)
      await openTab()
      for (let turns = 1; turns < page; turns++) await click("Next page")
      const onScreen = mondays.slice(25 * (page - 1), 25 * page)
      await expectSoon("dates()", onScreen)
      await print()
      await expectSoon("papers", [mondays])
      await expectSoon("dates()", onScreen)
    }
  }
} finally {
  sessionId = undefined
  await Promise.all([once(chromium, "exit"), send("Browser.close")])
  server.close()
  rmSync(profile, { recursive: true, force: true, maxRetries: 10 })
}
