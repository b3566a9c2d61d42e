// Resets the browser's graphics, as a driver's restart does, and compares the page's pictures.
import assert from "node:assert/strict"
import { laptop, phone } from "./page.mjs"

// Only a canvas that's on the GPU can be lost, so this gives Chromium one that's made of software.
const flags = [
  "--use-angle=swiftshader", "--enable-unsafe-swiftshader", "--ignore-gpu-blocklist",
  "--enable-gpu-rasterization", "--disable-gpu-process-crash-limit",
]

export const [wide, upright] = [{ ...laptop, flags }, { ...phone, flags }]

// Copies each picture on the page, and gives a number by which to compare with the copies.
export function keepPictures(page) {
  return page.run(() => {
    window.kept ??= []
    return kept.push([...document.querySelectorAll("canvas")].map(canvas => {
      const { width, height } = canvas
      const pen = new OffscreenCanvas(width, height).getContext("2d", { willReadFrequently: true })
      pen.drawImage(canvas, 0, 0)
      return pen.getImageData(0, 0, width, height).data
    })) - 1
  })
}

// The GPU doesn't always smooth the hill's clipped edge alike, which has changed a color by 14.
export async function expectPictures(page, expected) {
  const changes = await page.run((expected, actual) => kept[expected].map((colors, picture) => {
    const now = kept[actual][picture]
    return colors.filter((color, at) => !(Math.abs(color - now[at]) <= 24)).length
  }), expected, await keepPictures(page))

  assert.deepEqual(changes, changes.map(() => 0))
}

// `meanwhile` runs in the page, as soon as the graphics have gone.
export async function resetGraphics(page, meanwhile = () => {}) {
  await page.run(`() => {
    const playfield = document.querySelector("#playfield")
    const lost = new Promise(resolve => playfield.addEventListener("contextlost", resolve))
    window.meanwhile = lost.then(${meanwhile})
  }`)

  await page.browser.send("Browser.crashGpuProcess")
  const result = await page.run(() => meanwhile)
  await page.until(() => {
    return [...document.querySelectorAll("canvas")].every(it => !it.getContext("2d").isContextLost())
  })

  await page.settle()
  return result
}

export async function expectSamePicturesAfterReset(page) {
  const before = await keepPictures(page)
  await resetGraphics(page)
  await expectPictures(page, before)
}
