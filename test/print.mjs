#!/usr/bin/env node
// Prints the lists in a real Chromium, and reads the PDFs. The numbered cases are the owner's.
import { atAStall, expectRows } from "./support/paper.mjs";

// Case 4
for (const pieces of [{ Cod: 100 }, { Cod: 300, Hake: 40, Tuna: 25, Sole: 60 }]) {
  await atAStall(async (stall, browser) => {
    const [customers, rows] = [await stall.customers(pieces.Cod), []];
    for (const [name, count] of Object.entries(pieces)) {
      rows.push(...(await stall.sell(name, customers.slice(0, count).map((customer) => [customer, 16]))));
    }

    await browser.visit("/cutting");
    expectRows(await browser.pressPrint(), rows, "The first press");
    await browser.scrollTo(1e7);
    await browser.scrollTo(0);
    expectRows(await browser.pressPrint(), rows, "The second press");
    expectRows(await browser.printFromBrowser(), rows, "The browser's own print");
  });
}
