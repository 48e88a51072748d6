// Serves the built site on the loopback address, and opens it in Chromium, with its real workers.
import { spawn } from "node:child_process"
import { once } from "node:events"
import fs from "node:fs"
import http from "node:http"
import os from "node:os"
import path from "node:path"
import { setTimeout as sleep } from "node:timers/promises"

// Every request but those for the document and its first script is given to `signal`, along with its
// response and a function that answers it.
function serve(signal) {
  const html = fs.readFileSync(path.join(process.env.SITE, "index.html"), "utf8")
  return http.createServer((request, response) => {
    const name = request.url === "/" ? "/index.html" : request.url
    const file = path.join(process.env.SITE, name)
    if (!fs.existsSync(file)) return response.writeHead(404).end()

    response.setHeader("content-type", name.endsWith(".js") ? "text/javascript" : "text/html")
    response.setHeader("cache-control", "no-store")
    const answer = () => response.end(fs.readFileSync(file))
    if (request.url === "/" || html.includes(`src="${name}"`)) answer()
    else signal(response, answer)
  })
}

// Returns a function that sends a command of the DevTools protocol, and waits for its result.
function connect(chromium) {
  const waiting = new Map()
  let unread = ""
  chromium.stdio[4].setEncoding("utf8").on("data", text => {
    const messages = (unread + text).split("\0")
    unread = messages.pop()
    for (const reply of messages.map(it => JSON.parse(it))) waiting.get(reply.id)?.(reply.result)
  })

  return (method, params, sessionId) => new Promise(resolve => {
    const id = waiting.size + 1
    waiting.set(id, resolve)
    chromium.stdio[3].write(JSON.stringify({ id, method, params, sessionId }) + "\0")
  })
}

// Calls `steps` with a function that evaluates an expression in the page.
export async function withPage(signal, steps) {
  const server = serve(signal).listen(0, "127.0.0.1")
  await once(server, "listening")
  const profile = fs.mkdtempSync(path.join(os.tmpdir(), "lime-"))
  const chromium = spawn(
    process.env.CHROME ?? process.env.CHROME_PATH ?? "chromium",
    ["--headless", "--no-sandbox", "--remote-debugging-pipe", `--user-data-dir=${profile}`],
    { stdio: ["ignore", "ignore", "ignore", "pipe", "pipe"], timeout: 120_000 },
  )

  const [send, exited] = [connect(chromium), once(chromium, "exit")]
  try {
    const url = `http://127.0.0.1:${server.address().port}/`
    const { targetId } = await send("Target.createTarget", { url })
    const { sessionId } = await send("Target.attachToTarget", { targetId, flatten: true })
    const evaluate = async expression =>
      (await send("Runtime.evaluate", { expression, returnByValue: true }, sessionId))?.result.value
    while (!(await evaluate(`document.querySelector(".dial") !== null`))) await sleep(50)
    await steps(evaluate)
  } finally {
    send("Browser.close")
    await exited
    server.closeAllConnections()
    server.close()
    fs.rmSync(profile, { recursive: true, maxRetries: 5 })
  }
}
