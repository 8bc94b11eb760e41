#!/usr/bin/env node
// Copies a link from the built site, and gives exactly that text to another browser. A page test
// can't, since its tabs are always served from the top of one site, with no port.
import assert from "node:assert/strict"
import { spawn } from "node:child_process"
import { once } from "node:events"
import { mkdtempSync, readFileSync, rmSync } from "node:fs"
import { createServer } from "node:http"
import { tmpdir } from "node:os"
import { extname, join } from "node:path"
import { setTimeout as sleep } from "node:timers/promises"

const folder = "/home/wall%20paper"
const types = { ".html": "text/html", ".js": "text/javascript", ".css": "text/css" }

// The site is both at the top and in the folder.
const server = createServer((request, response) => {
  const path = request.url.split("?")[0].replace(folder, "")
  const file = join(process.env.SITE, path === "/" ? "index.html" : path)
  try {
    const body = readFileSync(file)
    response.writeHead(200, { "content-type": types[extname(file)] ?? "text/plain" }).end(body)
  } catch {
    response.writeHead(404).end()
  }
}).listen(0, "127.0.0.1")
await once(server, "listening")

const profile = mkdtempSync(join(tmpdir(), "links-"))
const chromium = spawn(
  process.env.CHROME ?? process.env.CHROME_PATH ?? "chromium",
  ["--headless", "--no-sandbox", "--remote-debugging-pipe", `--user-data-dir=${profile}`],
  { stdio: ["ignore", "ignore", "ignore", "pipe", "pipe"], timeout: 180_000 },
)

// The DevTools protocol ends each message with a zero byte.
const waiting = []
let unread = ""
chromium.stdio[4].setEncoding("utf8").on("data", text => {
  const messages = (unread + text).split("\0")
  unread = messages.pop()
  for (const message of messages.map(it => JSON.parse(it))) waiting[message.id]?.(message)
})

async function send(method, params = {}, sessionId) {
  const { result, error } = await new Promise(resolve => {
    const id = waiting.push(resolve) - 1
    chromium.stdio[3].write(JSON.stringify({ id, method, params, sessionId }) + "\0")
  })

  assert.equal(error, undefined)
  return result
}

// Opens the address in a browser with storage of its own.
async function open(url) {
  const { browserContextId } = await send("Target.createBrowserContext")
  const permissions = ["clipboardReadWrite", "clipboardSanitizedWrite"]
  await send("Browser.grantPermissions", { browserContextId, permissions })
  const { targetId } = await send("Target.createTarget", { url: "about:blank", browserContextId })
  const { sessionId } = await send("Target.attachToTarget", { targetId, flatten: true })
  await send("Emulation.setFocusEmulationEnabled", { enabled: true }, sessionId)
  await send("Page.navigate", { url }, sessionId)

  // Gives the expression's value, once it has one.
  async function read(expression) {
    for (let tries = 0; tries < 300; tries++) {
      const options = { expression, awaitPromise: true, userGesture: true }
      const { result } = await send("Runtime.evaluate", options, sessionId)
      if (result.value) return result.value
      await sleep(100)
    }

    assert.fail(`${url} never had ${expression}`)
  }

  const click = name => read(`[...document.querySelectorAll("button, [role=menuitem]")]
    .filter(it => (it.ariaLabel ?? it.innerText.trim()) === "${name}" && it.checkVisibility())
    .map(it => it.click()).length`)

  async function copyLink() {
    await click("Copy a link")
    await read(`document.body.innerText.includes("is on the clipboard")`)
    return read("navigator.clipboard.readText()")
  }

  return { click, copyLink, plan: () => read(`document.querySelector("main").textContent`) }
}

try {
  for (const path of ["/", `${folder}/`, `${folder}/index.html?from=shop`]) {
    const address = `http://127.0.0.1:${server.address().port}${path}`
    const owner = await open(address)
    await owner.click("Start from")
    await owner.click("One feature wall")
    const link = await owner.copyLink()
    assert.equal(link.split("#room=")[0], address)

    const friend = await open(link)
    await friend.click("Open it")
    assert.equal(await friend.copyLink(), link)
    assert.equal(await friend.plan(), await owner.plan())
  }
} finally {
  server.close()
  await Promise.all([once(chromium, "exit"), send("Browser.close")])
  rmSync(profile, { recursive: true, force: true, maxRetries: 5 })
}
