// Drives a Chromium whose print dialog answers itself with "Save as PDF". It's a whole browser with
// no window, since a headless one ignores a page's own call to print.
import { spawn } from "node:child_process";
import { once } from "node:events";
import { mkdirSync, mkdtempSync, readFileSync, readdirSync, rmSync, writeFileSync } from "node:fs";
import { resolve } from "node:path";
import { pdfText } from "./pdf.mjs";
import { address, until } from "./stall.mjs";

export class Chromium {
  #folder = resolve(mkdtempSync("chromium-"));
  #waiting = new Map();
  #calls = 0;
  #process;
  #session;

  static async open(client) {
    const browser = new Chromium();
    browser.#start();
    const { targetId } = await browser.#send("Target.createTarget", { url: "about:blank" });
    browser.#session = (await browser.#send("Target.attachToTarget", { targetId, flatten: true })).sessionId;
    await browser.resize(1280, 800);
    for (const [name, value] of client.cookies.map((cookie) => cookie.split("="))) {
      await browser.#send("Network.setCookie", { name, value, url: address });
    }
    return browser;
  }

  #start() {
    const saveAsPdf = { id: "Save as PDF", origin: "local", account: "" };
    const appState = { version: 2, recentDestinations: [saveAsPdf], selectedDestinationId: saveAsPdf.id, isHeaderFooterEnabled: false };
    mkdirSync(`${this.#folder}/Default`);
    mkdirSync(`${this.#folder}/saved`);
    writeFileSync(`${this.#folder}/Default/Preferences`, JSON.stringify({
      printing: { print_preview_sticky_settings: { appState: JSON.stringify(appState) } },
      savefile: { default_directory: `${this.#folder}/saved` },
    }));

    const flags = [
      "--ozone-platform=headless", "--kiosk-printing", "--remote-debugging-pipe", "--no-first-run",
      "--disable-background-networking", "--password-store=basic", "--window-size=1400,1000",
      `--user-data-dir=${this.#folder}`,
    ];
    if (process.getuid() === 0) flags.push("--no-sandbox"); // Chromium won't run as root otherwise.

    // If a test fails, it exits because its pipe has closed.
    const stdio = ["ignore", "ignore", "ignore", "pipe", "pipe"];
    this.#process = spawn(process.env.CHROME_PATH ?? "chromium", flags, { stdio, detached: true });
    let unread = "";
    this.#process.stdio[4].setEncoding("utf8").on("data", (text) => {
      const messages = text.split("\0");
      messages[0] = unread + messages[0];
      unread = messages.pop();
      for (const message of messages.map((json) => JSON.parse(json))) this.#waiting.get(message.id)?.(message);
    });
  }

  async #send(method, params = {}) {
    const id = ++this.#calls;
    this.#process.stdio[3].write(`${JSON.stringify({ id, method, params, sessionId: this.#session })}\0`);
    const { result, error } = await new Promise((answer) => this.#waiting.set(id, answer));
    if (error) throw new Error(`${method}: ${error.message}`);
    return result;
  }

  async run(expression) {
    const reply = await this.#send("Runtime.evaluate", { expression, awaitPromise: true, returnByValue: true });
    if (reply.exceptionDetails) throw new Error(reply.result.description);
    return reply.result.value;
  }

  async resize(width, height) {
    await this.#send("Emulation.setDeviceMetricsOverride", { width, height, deviceScaleFactor: 1, mobile: false });
  }

  async visit(path) {
    await this.#send("Page.navigate", { url: address + path });
    await until(path, () => this.run(`location.pathname == "${path}" && !!document.querySelector("tbody tr b")`));
  }

  async scrollTo(top) {
    await this.run(`scrollTo(0, ${top}); new Promise((done) => setTimeout(done, 500))`);
  }

  // These two return the text on the paper.
  async pressPrint() {
    const { x, y } = await this.run(`
      window.hasPrinted = new Promise((done) => addEventListener("afterprint", () => done()));
      [...document.querySelectorAll("button")].find((it) => it.textContent == "Print").getBoundingClientRect().toJSON()
    `);
    for (const type of ["mousePressed", "mouseReleased"]) {
      await this.#send("Input.dispatchMouseEvent", { type, x: x + 9, y: y + 9, button: "left", clickCount: 1 });
    }

    await this.run("hasPrinted"); // The PDF may be saved before the browser can print again.
    const saved = `${this.#folder}/saved`;
    return until("the PDF", () => {
      const name = readdirSync(saved).find((it) => it.endsWith(".pdf"));
      const pdf = name && readFileSync(`${saved}/${name}`);
      if (!pdf?.includes("%%EOF")) return;
      rmSync(`${saved}/${name}`);
      return pdfText(pdf);
    });
  }

  async printFromBrowser() {
    return pdfText(Buffer.from((await this.#send("Page.printToPDF")).data, "base64"));
  }

  async close() {
    process.kill(-this.#process.pid, "SIGKILL"); // Its helpers go too.
    await once(this.#process, "exit");
  }
}
