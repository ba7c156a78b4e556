// Drives the built site in a real Chromium, for what a page test can't stage.
import { spawn } from "node:child_process"
import { once } from "node:events"
import fs from "node:fs"
import http from "node:http"
import os from "node:os"
import path from "node:path"
import { setTimeout as sleep } from "node:timers/promises"

const types = { ".html": "text/html", ".js": "text/javascript", ".css": "text/css" }

async function serve(site) {
  const server = http.createServer((request, response) => {
    const file = path.join(site, request.url === "/" ? "index.html" : request.url)
    if (!fs.existsSync(file)) return response.writeHead(404).end()
    response.writeHead(200, { "content-type": types[path.extname(file)] ?? "text/plain" })
    response.end(fs.readFileSync(file))
  })

  await once(server.listen(0, "127.0.0.1"), "listening")
  return server
}

// Returns a function that sends one command of the DevTools protocol, and waits for its answer.
function connect(chromium) {
  const waiting = new Map()
  let lastId = 0, unread = ""
  chromium.stdio[4].setEncoding("utf8").on("data", chunk => {
    const texts = (unread + chunk).split("\0")
    unread = texts.pop()
    for (const message of texts.map(text => JSON.parse(text))) waiting.get(message.id)?.(message)
  })

  return (method, params = {}, sessionId) => new Promise((resolve, reject) => {
    waiting.set(++lastId, ({ result, error }) =>
      error ? reject(new Error(`${method}: ${error.message}`)) : resolve(result))
    chromium.stdio[3].write(JSON.stringify({ id: lastId, method, params, sessionId }) + "\0")
  })
}

class Tab {
  constructor(send, origin) { Object.assign(this, { send, origin }) }

  // Calls a function in the page, with arguments and a result that JSON can carry.
  async run(work, ...args) {
    const { result, exceptionDetails } = await this.send("Runtime.evaluate", {
      expression: `(${work})(...${JSON.stringify(args)})`, awaitPromise: true, returnByValue: true,
    })
    if (exceptionDetails) throw new Error(result.description)
    return result.value
  }

  async until(condition, ...args) {
    for (let tries = 0; tries < 600; tries++) {
      if (await this.run(condition, ...args)) return
      await sleep(100)
    }

    throw new Error(`this never came true: ${condition} ${args}`)
  }

  async visit(address) {
    await this.send("Page.navigate", { url: this.origin + address })
    await this.until(() => document.readyState === "complete")
  }
}

// Gives `work` a blank tab in a new browser, and clears both away afterward.
export async function withTab(work) {
  const server = await serve(process.env.SITE)
  const profile = fs.mkdtempSync(path.join(os.tmpdir(), "antlion-"))
  const chromium = spawn(
    process.env.CHROME_PATH ?? "chromium",
    ["--headless", "--no-sandbox", "--remote-debugging-pipe", `--user-data-dir=${profile}`],
    { stdio: ["ignore", "ignore", "ignore", "pipe", "pipe"], timeout: 300_000 },
  )
  const closed = once(chromium, "close"), send = connect(chromium)
  try {
    const { targetId } = await send("Target.createTarget", { url: "about:blank" })
    const { sessionId } = await send("Target.attachToTarget", { targetId, flatten: true })
    const origin = `http://127.0.0.1:${server.address().port}`
    await work(new Tab((method, params) => send(method, params, sessionId), origin))
  } finally {
    send("Browser.close")
    await closed
    server.close()
    fs.rmSync(profile, { recursive: true, force: true, maxRetries: 5 })
  }
}
