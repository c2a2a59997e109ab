#!/usr/bin/env node
// Prints a cutting list that has more rows than a data table would print by itself, which is 10,000.
// It takes several minutes. After `stet build`, run it in an empty folder, with PROGRAM, PORT and URL
// set as they are for the scripts in test/.
import { atAStall, expectRows } from "../test/support/paper.mjs";

await atAStall(async (stall, browser) => {
  const customers = await stall.customers(10_050);
  const orders = customers.map((customer, i) => [customer, 1 + (i % 40)]);
  const rows = [...(await stall.sell("Cod", orders)), ...(await stall.sell("Hake", orders.slice(0, 200)))];
  await browser.visit("/cutting");
  expectRows(await browser.pressPrint(), rows, "The button's print");
  expectRows(await browser.printFromBrowser(), rows, "The browser's own print");
});
