// What the scripts that print have in common.
import assert from "node:assert/strict";
import { Chromium } from "./chromium.mjs";
import { Stall } from "./stall.mjs";

// Runs a test at a new stall, with a browser that's signed in as its fishmonger.
export async function atAStall(test) {
  const stall = await Stall.open();
  const browser = await Chromium.open(stall.flo);
  try {
    await test(stall, browser);
  } finally {
    await Promise.all([browser.close(), stall.close()]);
  }
}

// Fails unless the printed cutting list has these rows, each once, and no others.
export function expectRows(paper, rows, what) {
  const printed = paper.match(/(Name\d+|Ann|W{100})#\d+.*?\$\d+\.\d\d/g) ?? [];
  assert.equal(printed.length, rows.length, `${what} has ${printed.length} of ${rows.length} rows.`);
  assert.deepEqual(printed.sort(), rows.toSorted(), `${what} has the wrong rows.`);
  assert(!paper.includes("[…+"), `${what} has a mark for rows that were left out.`);
}
