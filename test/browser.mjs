// Opens the built page in Chromium, for the scripts beside this.
import { spawn } from "node:child_process"
import { once } from "node:events"
import { mkdtemp, readFile, rm } from "node:fs/promises"
import { createServer } from "node:http"
import { tmpdir } from "node:os"
import { extname, join } from "node:path"
import { json } from "node:stream/consumers"

const standardKit = "-54.-84_66.-76_-62.-44_-17.-82_15.-85_-1.-45_58.-30_24.-55_-38.-45"

// The code of a song in 4/4 on the Standard kit, as song_code.stet writes it. `rows` has each
// piece's drum tab, in the grid's order.
function songCode({ tempo, swing = 50, rows, drummer = "gigging" }) {
  const timing = swing === 50 ? tempo : `${tempo}_${swing}`
  const bars = rows[0].length / 16
  return [timing, "four_four", bars, rows.join("_"), standardKit, "single", drummer].join("~")
}

// Serves the site and opens a song's link. `listen` is called in the page, before the page's own
// script runs, and this returns its result.
export async function record(song, listen, argument) {
  const types = { ".html": "text/html", ".js": "text/javascript", ".css": "text/css" }
  const page = await readFile(join(process.env.SITE, "index.html"), "utf8")
  const added = {
    "/index.html": page.replace("<script", `<script src="/listen.js"></script><script`),
    "/listen.js": `(${listen})(${JSON.stringify(argument)})
      .then(result => fetch("/report", { method: "POST", body: JSON.stringify(result) }))`,
  }

  const server = createServer(async (request, response) => {
    const path = new URL(request.url, "file:").pathname.replace(/\/$/, "/index.html")
    if (path === "/report") server.emit("report", await json(request))
    const body = added[path] ?? await readFile(join(process.env.SITE, path)).catch(() => null)
    response.writeHead(body ? 200 : 404, { "content-type": types[extname(path)] ?? "text/plain" })
    response.end(body)
  }).listen(0, "127.0.0.1")
  await once(server, "listening")

  // Chromium's sandbox doesn't start as root, and only this page is opened.
  const profile = await mkdtemp(join(tmpdir(), "drum-grid-"))
  const browser = spawn(
    process.env.CHROME || process.env.CHROME_PATH || "chromium",
    [
      "--headless",
      "--no-sandbox",
      "--disable-background-networking",
      "--disable-dev-shm-usage",
      "--window-size=1280,900",
      `--user-data-dir=${profile}`,
      `http://127.0.0.1:${server.address().port}/?song=${songCode(song)}`,
    ],
    { stdio: "ignore" },
  )
  const exited = once(browser, "exit")

  try {
    return (await once(server, "report", { signal: AbortSignal.timeout(120_000) }))[0]
  } finally {
    browser.kill()
    await exited
    server.close()
    await rm(profile, { recursive: true, force: true, maxRetries: 10 })
  }
}
