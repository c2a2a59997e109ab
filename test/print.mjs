#!/usr/bin/env node
// Prints the lists in a real Chromium, and reads the PDFs.
import assert from "node:assert/strict";
import { atAStall, expectRows } from "./support/paper.mjs";

// A long list has every row, each time that it's printed.
for (const pieces of [{ Cod: 100 }, { Cod: 300, Hake: 40, Tuna: 25, Sole: 60 }]) {
  await atAStall(async (stall, browser) => {
    const [customers, rows] = [await stall.customers(pieces.Cod), []];
    for (const [name, count] of Object.entries(pieces)) {
      rows.push(...(await stall.sell(name, customers.slice(0, count).map((customer) => [customer, 16]))));
    }

    await browser.visit("/cutting");
    expectRows(await browser.pressPrint(), rows, "The first press");
    await browser.scrollTo(1e7);
    await browser.scrollTo(0);
    expectRows(await browser.pressPrint(), rows, "The second press");
    expectRows(await browser.printFromBrowser(), rows, "The browser's own print");
  });
}

// The longest name pushes nobody's weight or cost off the paper.
await atAStall(async (stall, browser) => {
  const [long, ann] = [await stall.customer("W".repeat(100)), await stall.customer("Ann")];
  const rows = await stall.sell("Cod", [[long, 16], [ann, 24]]);
  assert.deepEqual(rows, [`${long.name}${long.ticket}1lb$25.00`, `Ann${ann.ticket}1lb8oz$37.50`]);
  await browser.visit("/cutting");
  expectRows(await browser.pressPrint(), rows, "The button's print");
  expectRows(await browser.printFromBrowser(), rows, "The browser's own print");

  await browser.visit("/pickups");
  const bags = [`${long.name}${long.ticket}1lbCodnotcutyet$25.00`, `Ann${ann.ticket}1lb8ozCodnotcutyet$37.50`];
  expectRows(await browser.printFromBrowser(), bags, "Printed Pickups");
});
