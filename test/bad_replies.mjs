#!/usr/bin/env node
// The odds and the advice come though the replies that bring workers are broken or slow.
import { setTimeout as sleep } from "node:timers/promises"
import { withPage } from "./browser.mjs"
import { editPlanB, expect36Covers, turn } from "./steps.mjs"

const faults = {
  "is cut off": response => response.destroy(),
  "stops part-way": response => response.write("// "),
  "comes in 2 seconds": (_, answer) => setTimeout(answer, 2000),
  "comes in 5 seconds": (_, answer) => setTimeout(answer, 5000),
}

for (const [name, fault] of Object.entries(faults)) {
  console.log(`Every reply ${name}, and a change overtakes the first.`)
  await withPage(fault, async page => {
    await editPlanB(page)
    await sleep(1000)
    await turn(page, "Frost covers", 36)
    await expect36Covers(page)
  })
}
