// Serves the built site, and drives a real Chromium that can be killed and opened again.
import { spawn, spawnSync } from "node:child_process";
import { once } from "node:events";
import fs from "node:fs";
import http from "node:http";
import os from "node:os";
import path from "node:path";
import { setTimeout as sleep } from "node:timers/promises";

const program = [process.env.CHROME_PATH, process.env.CHROME, "chromium", "google-chrome"]
  .find(name => name && spawnSync(name, ["--version"]).status === 0);

if (!program) {
  fs.writeFileSync(process.env.SKIP_FILE, "Chromium isn't installed.");
  process.exit(0);
}

const server = http.createServer((request, response) => {
  const name = request.url === "/" ? "index.html" : request.url;
  response.setHeader("content-type", name.endsWith(".js") ? "text/javascript" : "text/html");
  fs.readFile(path.join(process.env.SITE, name), (error, body) => response.end(body ?? "<p>"));
});

await once(server.listen(0, "127.0.0.1").unref(), "listening");
const site = `http://127.0.0.1:${server.address().port}`;

export class Browser {
  #profile = fs.mkdtempSync(path.join(os.tmpdir(), "crew-hours-"));
  #replies = new Map();
  #last_id = 0;
  #process;
  #session;

  // Runs `steps` in a browser that has saved nothing yet.
  static async use(steps) {
    const browser = new Browser();
    try {
      await browser.start();
      await steps(browser);
    } finally {
      await browser.kill();
      fs.rmSync(browser.#profile, { recursive: true, maxRetries: 5 });
    }
  }

  async start() {
    const flags = ["--headless", "--no-sandbox", "--remote-debugging-pipe", "--window-size=1440,900"];
    this.#process = spawn(program, [...flags, `--user-data-dir=${this.#profile}`], {
      detached: true,
      stdio: ["ignore", "ignore", "ignore", "pipe", "pipe"],
    });

    let unread = "";
    this.#process.stdio[4].setEncoding("utf8").on("error", () => {}).on("data", text => {
      const messages = (unread + text).split("\0");
      unread = messages.pop();
      for (const message of messages.map(it => JSON.parse(it))) this.#replies.get(message.id)?.(message);
    });

    await this.add_tab();
  }

  // The steps that follow go to the new tab, until `switch_to`.
  async add_tab() {
    this.#session = undefined;
    const { targetId } = await this.send("Target.createTarget", { url: "about:blank" });
    this.#session = (await this.send("Target.attachToTarget", { targetId, flatten: true })).sessionId;
    return this.#session;
  }

  async switch_to(tab) {
    this.#session = tab;
    await this.send("Page.bringToFront");
  }

  // Ends all of its processes at once, so that none can save anything on the way out.
  async kill() {
    process.kill(-this.#process.pid, "SIGKILL");
    await once(this.#process, "exit");
  }

  async crash_and_reopen() {
    await this.kill();
    await this.start();
    await this.open();
  }

  async send(method, params) {
    const id = ++this.#last_id;
    this.#process.stdio[3].write(JSON.stringify({ id, method, params, sessionId: this.#session }) + "\0");
    const reply = await new Promise(resolve => this.#replies.set(id, resolve));
    if (reply.error) throw new Error(`${method}: ${reply.error.message}`);
    return reply.result;
  }

  // Calls a function in the page.
  async run(work, ...values) {
    const expression = `(${work})(...${JSON.stringify(values)})`;
    const reply = await this.send("Runtime.evaluate", { expression, returnByValue: true });
    if (reply.exceptionDetails) throw new Error(reply.result.description);
    return reply.result.value;
  }

  texts(selector) {
    return this.run(it => [...document.querySelectorAll(it)].map(node => node.textContent), selector);
  }

  async wait_for(selector) {
    for (let tries = 0; (await this.texts(selector)).length === 0; tries++) {
      if (tries === 1200) throw new Error(`${selector} never appeared`);
      await sleep(50);
    }
  }

  // Goes to an empty page of the same site, from which storage can be set up.
  async leave() {
    await this.send("Page.navigate", { url: `${site}/elsewhere` });
    await this.wait_for("body > p");
  }

  async open() {
    await this.send("Page.navigate", { url: `${site}/` });
    await this.wait_for("#grid");
  }

  async click(label) {
    const { x, y } = await this.run(it => {
      const buttons = [...document.querySelectorAll("button")];
      const box = buttons.find(one => (one.ariaLabel ?? one.textContent) === it).getBoundingClientRect();
      return { x: box.x + box.width / 2, y: box.y + box.height / 2 };
    }, label);

    for (const type of ["mousePressed", "mouseReleased"]) {
      await this.send("Input.dispatchMouseEvent", { type, x, y, button: "left", clickCount: 1 });
    }
  }

  async choose_file(text) {
    const file = path.join(this.#profile, "chosen.csv");
    fs.writeFileSync(file, text);
    await this.wait_for("input[type=file]");
    const { result } = await this.send("Runtime.evaluate", {
      expression: `document.querySelector("input[type=file]")`,
    });

    await this.send("DOM.setFileInputFiles", { objectId: result.objectId, files: [file] });
  }

  async enter(cell, text) {
    await this.run(it => {
      for (const type of ["mousedown", "dblclick"]) {
        document.querySelector(it).dispatchEvent(new MouseEvent(type, { bubbles: true }));
      }
    }, cell);

    await this.wait_for("#cell-editor:focus");
    await this.run(() => document.activeElement.select());
    await this.send("Input.insertText", { text });
    await this.send("Input.dispatchKeyEvent", { type: "keyDown", key: "Enter" });
    await this.wait_for("#grid:focus");
  }
}
