#!/usr/bin/env node
// The snail bubbles, as the page paints them at 60 frames a second.
import assert from "node:assert/strict"
import { laptop, test } from "./support/page.mjs"

// This runs in the page. It knows a bubble and a question mark by the sizes of their ovals, and
// gives for each frame the points of the ducks that have one.
async function watchThoughts(frames) {
  const { ellipse } = CanvasRenderingContext2D.prototype
  const seen = []
  CanvasRenderingContext2D.prototype.ellipse = function (...shape) {
    const { e: x, f: y } = this.getTransform()
    const kind = { "7,-36,11,9": "bubbles", "4,-31,7,7.5": "questions" }[shape.slice(0, 4).join()]
    if (kind) seen.at(-1)[kind].push({ x, y })
    ellipse.apply(this, shape)
  }

  for (let frame = 0; frame < frames; frame++) {
    seen.push({ bubbles: [], questions: [] })
    await giveFrame(1000 / 60)
  }

  return seen
}

const distance = (a, b) => Math.hypot(a.x - b.x, a.y - b.y)

await test("as a flock wakes, each bubble lasts for half a second", laptop, async page => {
  await page.choose("The Cloud Stairs")
  await page.choose("New season")
  for (const [x, y] of [[400, 680], [560, 690]]) {
    await page.pointAt(x, y)
    await page.play(10)
  }

  await page.press("KeyH", "h")
  await page.play(31)
  await page.choose("Next day")
  await page.pointAt(600, 660)

  // No duck goes as much as three pixels in a frame, so each bubble can be followed.
  let [showing, ended] = [[], []]
  for (const [frame, { bubbles, questions }] of (await page.run(watchThoughts, 300)).entries()) {
    assert.ok(bubbles.length <= 6)
    assert.ok(questions.every(question => bubbles.every(at => distance(at, question) > 0)))
    const next = bubbles.map(at => {
      const same = showing.findIndex(before => distance(before.at, at) < 3)
      return { at, since: same < 0 ? frame : showing.splice(same, 1)[0].since }
    })

    // The watch began a frame after dawn, whose picture may have had the bubble already.
    ended.push(...showing.map(({ since }) => frame - (since === 0 ? -1 : since)))
    showing = next
  }

  assert.ok(ended.length >= 3, `only ${ended.length} bubbles ended`)
  assert.deepEqual(ended.filter(frames => frames < 30), [])
})
