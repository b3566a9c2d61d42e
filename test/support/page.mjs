// Drives the built page in Chromium, for what a page test can't do: a pinch that lasts, a reset of
// the graphics, or another keyboard's layout.
import { spawn } from "node:child_process"
import { mkdtempSync, readFileSync } from "node:fs"
import { rm } from "node:fs/promises"
import { createServer } from "node:http"
import { tmpdir } from "node:os"
import { extname, join } from "node:path"
import { setTimeout as sleep } from "node:timers/promises"

const types = { ".html": "text/html", ".js": "text/javascript", ".css": "text/css" }

export const laptop = { width: 1280, height: 800 }
export const phone = { width: 390, height: 844, hasTouch: true }

// Runs `steps` on the menu, in a browser that has nothing saved.
export async function test(title, { flags = [], ...device }, steps) {
  const server = createServer(serve)
  await new Promise(resolve => server.listen(0, "127.0.0.1", resolve))
  const browser = new Browser(flags)
  try {
    await steps(await Page.open(browser, `http://127.0.0.1:${server.address().port}/`, device))
    console.log(`ok: ${title}`)
  } catch (error) {
    console.log(`FAILED: ${title}\n${error.stack}`)
    process.exitCode = 1
  } finally {
    await browser.close()
    server.close()
  }
}

function serve(request, response) {
  const path = new URL(request.url, "http://site").pathname.replace(/\/$/, "/index.html")
  try {
    const body = readFileSync(join(process.env.SITE, path))
    response.writeHead(200, { "content-type": types[extname(path)] ?? "image/svg+xml" }).end(body)
  } catch {
    response.writeHead(404).end()
  }
}

// Chromium, and the pipe that carries its DevTools commands.
class Browser {
  #profile = mkdtempSync(join(tmpdir(), "ducks-"))
  #replies = new Map()
  #sent = 0
  #process

  constructor(flags) {
    this.#process = spawn(
      process.env.CHROME ?? process.env.CHROME_PATH ?? "chromium",
      ["--headless", "--no-sandbox", "--remote-debugging-pipe", "--mute-audio", ...flags]
        .concat(`--user-data-dir=${this.#profile}`),
      { stdio: ["ignore", "ignore", "ignore", "pipe", "pipe"] },
    )

    let unread = ""
    this.#process.stdio[4].setEncoding("utf8").on("data", text => {
      const messages = (unread + text).split("\0")
      unread = messages.pop()
      for (const message of messages.map(json => JSON.parse(json))) {
        this.#replies.get(message.id)?.(message)
      }
    })
  }

  async send(method, params = {}, sessionId = undefined) {
    const id = ++this.#sent
    this.#process.stdio[3].write(`${JSON.stringify({ id, method, params, sessionId })}\0`)
    const reply = await Promise.race([
      new Promise(resolve => this.#replies.set(id, resolve)),
      sleep(60_000, { error: { message: "no reply" } }, { ref: false }),
    ])

    if (reply.error) throw new Error(`${method}: ${reply.error.message}`)
    return reply.result
  }

  async close() {
    const closed = new Promise(resolve => this.#process.once("close", resolve))
    this.send("Browser.close").catch(() => this.#process.kill())
    await closed
    await rm(this.#profile, { recursive: true, force: true, maxRetries: 10 })
  }
}

// This runs in the page, which then gets a frame only when the test gives it one. So a day goes the
// same way however slow the machine is.
function holdFrames() {
  const realFrame = requestAnimationFrame.bind(window)
  const waiting = new Map()
  let [asked, now] = [0, 0]
  window.requestAnimationFrame = run => waiting.set(++asked, run) && asked
  window.cancelAnimationFrame = id => waiting.delete(id)
  window.settle = () => new Promise(resolve => realFrame(() => setTimeout(resolve)))
  window.giveFrame = async milliseconds => {
    now += milliseconds
    const due = [...waiting.values()]
    waiting.clear()
    for (const run of due) run(now)
    await new Promise(resolve => setTimeout(resolve))
  }
}

class Page {
  static async open(browser, url, device) {
    const { targetId } = await browser.send("Target.createTarget", { url: "about:blank" })
    const { sessionId } = await browser.send("Target.attachToTarget", { targetId, flatten: true })
    const page = Object.assign(new Page(), { browser, sessionId, device })
    await page.resize(device.width, device.height)
    await page.send("Emulation.setFocusEmulationEnabled", { enabled: true })
    await page.send("Emulation.setTouchEmulationEnabled", { enabled: !!device.hasTouch })
    await page.send("Page.enable")
    await page.send("Page.addScriptToEvaluateOnNewDocument", { source: `(${holdFrames})()` })
    await page.send("Page.navigate", { url })
    await page.until(() => document.querySelector(".menu") !== null)
    await page.settle()
    return page
  }

  send(method, params) { return this.browser.send(method, params, this.sessionId) }

  // Calls a function in the page, and gives its result.
  async run(code, ...values) {
    const expression = `(${code})(...${JSON.stringify(values)})`
    const reply =
      await this.send("Runtime.evaluate", { expression, awaitPromise: true, returnByValue: true })
    if (reply.exceptionDetails) throw new Error(reply.exceptionDetails.exception.description)
    return reply.result.value
  }

  // Waits in real time, for something that the browser does by itself.
  async until(condition) {
    for (let tries = 0; tries < 600; tries++) {
      if (await this.run(condition)) return
      await sleep(50)
    }

    throw new Error(`never true: ${condition}`)
  }

  // Lets the page hear what has just happened, with no time passing in the day.
  settle() { return this.run(async () => { await settle(); await giveFrame(0) }) }

  play(seconds, frameRate = 4) {
    return this.run(async (frames, gap) => {
      for (let frame = 0; frame < frames; frame++) await giveFrame(gap)
    }, seconds * frameRate, 1000 / frameRate)
  }

  resize(width, height) {
    const screen = { width, height, deviceScaleFactor: 1, mobile: !!this.device.hasTouch }
    return this.send("Emulation.setDeviceMetricsOverride", screen)
  }

  // Clicks or taps a button, after bringing it onto the screen.
  async choose(label) {
    const [x, y] = await this.run(label => {
      const button = [...document.querySelectorAll("button")]
        .find(it => (it.ariaLabel ?? it.textContent.trim()) === label)
      button.scrollIntoView({ block: "nearest", inline: "nearest" })
      const box = button.getBoundingClientRect()
      const { offsetLeft: left, offsetTop: top, scale } = visualViewport
      return [box.x + box.width / 2 - left, box.y + box.height / 2 - top].map(at => at * scale)
    }, label)

    await this.settle()
    if (this.device.hasTouch) {
      await this.touch("touchStart", [x, y])
      await this.touch("touchEnd")
    } else {
      await this.pointAt(x, y)
      await this.mouse("mousePressed", x, y, { button: "left", clickCount: 1 })
      await this.mouse("mouseReleased", x, y, { button: "left", clickCount: 1 })
    }
  }

  // Starts a day with this button, calls home at once, and waits for its report.
  async finishDay(start) {
    await this.choose(start)
    await this.choose("Call home")
    await this.play(3)
  }

  pointAt(x, y) { return this.mouse("mouseMoved", x, y) }

  // These two take points of the screen, which DevTools would otherwise zoom with the page.
  async mouse(type, x, y, details = {}) {
    const zoom = await this.zoom()
    await this.send("Input.dispatchMouseEvent", { type, x: x / zoom, y: y / zoom, ...details })
    await this.settle()
  }

  async touch(type, ...points) {
    const zoom = await this.zoom()
    const touchPoints = points.map(([x, y], id) => ({ x: x / zoom, y: y / zoom, id }))
    await this.send("Input.dispatchTouchEvent", { type, touchPoints })
    await this.settle()
  }

  // Moves two fingers about a point of the screen, from one distance apart to another.
  async pinch([x, y], from, to) {
    const fingers = gap => [[x - gap / 2, y], [x + gap / 2, y]]
    await this.touch("touchStart", ...fingers(from))
    for (let step = 1; step <= 8; step++) {
      await this.touch("touchMove", ...fingers(from + (to - from) * step / 8))
    }

    await this.touch("touchEnd")
  }

  zoom() { return this.run(() => visualViewport.scale) }

  // `code` is the key's place on the keyboard, and `key` is what it types.
  async press(code, key, seconds = 0) {
    await this.send("Input.dispatchKeyEvent", { type: "keyDown", code, key })
    await this.settle()
    await this.play(seconds)
    await this.send("Input.dispatchKeyEvent", { type: "keyUp", code, key })
    await this.settle()
  }

  text(selector) { return this.run(it => document.querySelector(it)?.textContent, selector) }

  clock() { return this.text("#clock dd") }

  isPaused() { return this.run(() => document.querySelector("dialog[open]") !== null) }

  flagIsOver() {
    return this.run(() => document.querySelector("#playfield").ariaLabel.match(/over (.*)\./)[1])
  }
}
