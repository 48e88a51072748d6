// Ways for the scripts to turn the page's dials, and to read its odds.
import assert from "node:assert/strict"
import { setTimeout as sleep } from "node:timers/promises"

export const texts = (page, selector) =>
  page(`[...document.querySelectorAll("${selector}")].map(it => it.textContent)`)

export const turn = (page, dial, number) => page(`{
  const slider = document.querySelector('input[aria-label="${dial}"]')
  slider.value = ${number}
  slider.dispatchEvent(new Event("input", { bubbles: true }))
}`)

export const editPlanB = page => page(`document.querySelectorAll("[role=tab]")[1].click()`)

// Within 15 seconds, each plan has these good years and this answer, and nothing is left to work out.
async function expectOdds(page, goodYears, answers) {
  const began = Date.now()
  while ((await texts(page, ".working")).length > 0 && Date.now() - began < 15_000) await sleep(100)
  assert.deepEqual(await texts(page, ".working, .outdated"), [])
  assert.ok(Date.now() - began < 15_000, "the odds took over 15 seconds")
  assert.deepEqual(await texts(page, ".kinds li:last-child b"), goodYears.map(it => `${it} good`))
  assert.deepEqual(await texts(page, ".answer"), answers)
}

export const expectOpeningOdds = page => expectOdds(page, [19, 33], ["Not like this.", "It's a gamble."])
export const expect36Covers = page => expectOdds(page, [19, 60], ["Not like this.", "Take it on."])
