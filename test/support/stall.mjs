// Runs the built server, and sets up a market through its exports.
import { spawn } from "node:child_process";
import { randomUUID } from "node:crypto";
import { once } from "node:events";
import { mkdtempSync } from "node:fs";
import { createInterface } from "node:readline";
import { setTimeout as sleep } from "node:timers/promises";

export const address = process.env.URL;
const password = "a-password";
const owner = { email: "admin@example.com", password };

export async function until(what, look) {
  for (const end = Date.now() + 180_000; Date.now() < end; await sleep(20)) {
    const found = await look();
    if (found) return found;
  }
  throw new Error(`Gave up waiting for ${what}.`);
}

class Client {
  cookies = [];

  async call(name, args = {}) {
    const reply = await fetch(`${address}/_calls/${name}`, {
      method: "POST",
      headers: {
        "Content-Type": "application/json",
        "Idempotency-Key": randomUUID(),
        Cookie: this.cookies.join("; "),
      },
      body: JSON.stringify(args),
    });
    this.cookies.push(...reply.headers.getSetCookie().map((cookie) => cookie.split(";")[0]));
    const body = await reply.text();
    if (!reply.ok) throw new Error(`${name}: ${reply.status} ${body}`);
    return body && JSON.parse(body);
  }
}

export class Stall {
  flo = new Client();
  #codes = new Map(); // by email address
  #accounts = 0;
  #server;

  static async open() {
    const stall = new Stall();
    const server = stall.#server = spawn(process.env.PROGRAM, {
      stdio: ["ignore", "ignore", "pipe"],
      env: {
        ...process.env,
        DATA: mkdtempSync("data-"),
        ADMIN_EMAIL: owner.email,
        ADMIN_PASSWORD: owner.password,
        SMTP: "log",
      },
    });
    process.on("exit", () => server.kill());
    let isUp, recipient;
    createInterface(server.stderr).on("line", (line) => {
      isUp ||= line.includes("listening on");
      recipient = /to "(.*?)"/.exec(line)?.[1] ?? recipient;
      if (line.includes("/reset#")) stall.#codes.set(recipient, /#(\w+)/.exec(line)[1]);
    });
    await until("the server", () => isUp);
    await stall.flo.call("account/sign_in", owner);

    // Market day mustn't end during the test.
    const was = await stall.flo.call("stall/details");
    const zone = new Date().getUTCHours() < 12 ? "Asia/Dubai" : "America/New_York";
    await stall.flo.call("stall/update", { change: { was, now: { ...was, zone } } });
    return stall;
  }

  async close() {
    this.#server.kill("SIGKILL");
    await once(this.#server, "exit");
  }

  async customer(name) {
    const [client, email] = [new Client(), `customer${++this.#accounts}@example.com`];
    await this.flo.call("people/invite", { name, email, role: "customer" });
    const code = await until("an invitation", () => this.#codes.get(email));
    await client.call("reset/set_password", { code, password });
    await client.call("account/sign_in", { email, password });
    return { name, client, ticket: (await client.call("receipts/mine")).ticket };
  }

  async customers(count) {
    const all = [];
    while (all.length < count) {
      const batch = Array.from({ length: Math.min(4, count - all.length) }, (_, i) => `Name ${all.length + i}`);
      all.push(...(await Promise.all(batch.map((name) => this.customer(name)))));
    }
    return all;
  }

  // Each order is a customer and their ounces. Returns the row that each should have on paper.
  async sell(name, orders) {
    const { today } = await this.flo.call("board/upcoming");
    const fish_id = await this.flo.call("listing/add", { day: today, name, note: "" });
    for (const [customer, ounces] of orders) {
      const now = { pounds: ounces >> 4, ounces: ounces % 16, limit: "30.00", if_higher: "cancel" };
      await customer.client.call("orders/save", { fish_id, change: { was: null, now } });
    }
    await this.flo.call("prices/post", { fish_id, price: "25.00" });
    return orders.map(([customer, ounces]) => {
      const weight = (ounces >= 16 ? `${ounces >> 4} lb` : "") + (ounces % 16 ? `${ounces % 16} oz` : "");
      const cost = (Math.floor((ounces * 2500) / 16) / 100).toFixed(2);
      return `${customer.name} ${customer.ticket} ${weight} $${cost}`.replace(/\s/g, "");
    });
  }
}
