#!/usr/bin/env node
// Kills a real Chromium five seconds after an ending and after a load, and reads the scrapbook.
// It takes two minutes:  stet build site/src/app.stet && slow/kill.mjs
import assert from "node:assert/strict"
import { spawn } from "node:child_process"
import { once } from "node:events"
import fs from "node:fs"
import http from "node:http"
import os from "node:os"
import path from "node:path"
import { setTimeout as sleep } from "node:timers/promises"

const site = process.env.SITE ?? "site/tmp/site"
const folder = fs.mkdtempSync(path.join(os.tmpdir(), "bear-"))
const types = { ".html": "text/html", ".js": "text/javascript", ".css": "text/css" }

const server = http.createServer((request, response) => {
  const file = path.join(site, request.url == "/" ? "index.html" : request.url)
  fs.readFile(file, (error, body) => {
    response.writeHead(error ? 404 : 200, { "content-type": types[path.extname(file)] ?? "" })
    response.end(body)
  })
})
await once(server.listen(0, "127.0.0.1"), "listening")

let browser

async function kill() {
  process.kill(-browser.pid, "SIGKILL")
  await once(browser, "exit")
  browser = undefined
}

// Opens the page, and gives a function that sends it a DevTools command.
async function open() {
  browser = spawn(
    process.env.CHROME_PATH ?? "chromium",
    ["--headless", "--no-sandbox", "--remote-debugging-pipe", `--user-data-dir=${folder}/profile`],
    { stdio: ["ignore", "ignore", "ignore", "pipe", "pipe"], detached: true },
  )
  const [, , , commands, replies] = browser.stdio
  const waiting = []
  let unread = ""
  for (const pipe of [commands, replies]) pipe.on("error", () => {})
  replies.on("data", bytes => {
    const messages = (unread + bytes).split("\0")
    unread = messages.pop()
    for (const message of messages.map(text => JSON.parse(text))) waiting[message.id]?.(message)
  })
  const send = async (method, params, sessionId) => {
    const reply = await new Promise(resolve => {
      const id = waiting.push(resolve) - 1
      commands.write(JSON.stringify({ id, method, params, sessionId }) + "\0")
    })
    assert.ifError(reply.error ?? reply.result.exceptionDetails)
    return reply.result
  }

  const url = `http://127.0.0.1:${server.address().port}/`
  const { targetId } = await send("Target.createTarget", { url })
  const { sessionId } = await send("Target.attachToTarget", { targetId, flatten: true })
  await sleep(2000)
  return (method, params) => send(method, params, sessionId)
}

const run = async (page, expression) => (await page("Runtime.evaluate", { expression })).result
const element = selector => `document.querySelector(${JSON.stringify(selector)})`

async function click(page, ...selectors) {
  for (const selector of selectors) {
    await run(page, `${element(selector)}.click()`)
    await sleep(100)
  }
}

async function scrapbook(page) {
  await click(page, "[aria-label=Scrapbook]")
  await sleep(500)
  const shown = `document.querySelectorAll(".entries tbody b, .befriended span")`
  return (await run(page, `[...${shown}].map(it => it.textContent).join(", ")`)).value
}

try {
  let page = await open()
  const moves = [
    ["#antic-dining_room", ".choice:nth-child(3)"],
    ["#guest-lou", ".choice"],
    ["#guest-lou", ".confession"],
    ...Array(9).fill(["#antic-ballroom", ".choice"]),
  ]
  for (const move of moves) {
    await sleep(5700)
    await click(page, ...move, ".panel .primary")
  }

  await sleep(4900)
  await kill()
  page = await open()
  assert.equal(await scrapbook(page), "Lou, Party 1")

  // Chromium is quick to store a visit's first write, and slow after that.
  await run(page, `localStorage.setItem("first", "write")`)
  await sleep(6000)
  const entry = { judges: ["gary", "imani", "wendell"], total: 12, best_rival: 22, aims: ["welcome"] }
  const copy = path.join(folder, "copy.json")
  fs.writeFileSync(copy, JSON.stringify({ kind: "bear_scrapbook", entries: [[2, entry]], friends: [] }))
  const { objectId } = await run(page, element("input[type=file]"))
  await page("DOM.setFileInputFiles", { objectId, files: [copy] })
  await sleep(5000)
  await kill()
  assert.equal(await scrapbook(await open()), "Lou, Party 1, Party 2")
  console.log("The scrapbook survived both kills.")
} finally {
  if (browser) await kill()
  server.close()
  fs.rmSync(folder, { recursive: true, maxRetries: 5 })
}
