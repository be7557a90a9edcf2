// Drives the built site in a real Chromium, for what the page tests' browser can't do: tabs that
// really run at once, a crash, and the browser's own font settings.
import { spawn } from "node:child_process";
import { once } from "node:events";
import { mkdtempSync, readFileSync, rmSync } from "node:fs";
import { createServer } from "node:http";
import { tmpdir } from "node:os";
import { extname, join } from "node:path";
import { setTimeout as sleep } from "node:timers/promises";

const contentTypes = {
  ".html": "text/html", ".css": "text/css", ".js": "text/javascript", ".svg": "image/svg+xml",
};

// Serves the site on the loopback address until the script ends, and gives its origin.
export async function serve(folder = process.env.SITE) {
  const server = createServer((request, response) => {
    const path = new URL(request.url, "http://site").pathname.replace(/\/$/, "/index.html");
    try {
      const body = readFileSync(join(folder, path));
      response.writeHead(200, { "content-type": contentTypes[extname(path)] ?? "text/plain" });
      response.end(body);
    } catch {
      response.writeHead(404).end();
    }
  });
  await once(server.listen(0, "127.0.0.1").unref(), "listening");
  return `http://127.0.0.1:${server.address().port}`;
}

// Runs the steps in a browser that has nothing saved, and leaves nothing behind.
export async function withBrowser(flags, steps) {
  const browser = new Browser(flags);
  try {
    return await steps(browser);
  } finally {
    await browser.kill();
    rmSync(browser.profile, { recursive: true, maxRetries: 10 });
  }
}

class Browser {
  profile = mkdtempSync(join(tmpdir(), "diary-"));
  #waiting = new Map();
  #lastId = 0;

  constructor(flags) {
    this.flags = [...flags, "--headless", "--remote-debugging-pipe", `--user-data-dir=${this.profile}`];
    if (process.getuid() === 0) this.flags.push("--no-sandbox");
    this.start();
  }

  start() {
    const program = process.env.CHROME_PATH || process.env.CHROME || "chromium";
    const stdio = ["ignore", "ignore", "ignore", "pipe", "pipe"];
    this.process = spawn(program, this.flags, { stdio, detached: true });

    // Killing it breaks the pipes.
    for (const pipe of this.process.stdio.slice(3)) pipe.on("error", () => {});
    let unread = "";
    this.process.stdio[4].setEncoding("utf8").on("data", text => {
      const messages = (unread + text).split("\0");
      unread = messages.pop();
      for (const reply of messages.map(it => JSON.parse(it))) this.#waiting.get(reply.id)?.(reply);
    });
  }

  // It gets no chance to save anything, as in a crash.
  async kill() {
    process.kill(-this.process.pid, "SIGKILL");
    await once(this.process, "exit");
  }

  async send(method, params = {}, sessionId) {
    const id = ++this.#lastId;
    this.process.stdio[3].write(JSON.stringify({ id, method, params, sessionId }) + "\0");
    const reply = await Promise.race([
      new Promise(resolve => this.#waiting.set(id, resolve)),
      sleep(60_000, { error: { message: "no answer, so the page may have hung" } }, { ref: false }),
    ]);
    if (reply.error) throw new Error(`${method}: ${reply.error.message}`);
    return reply.result;
  }

  // Each tab has a window of its own, so that they're all in sight.
  async open(address) {
    const { targetId } = await this.send("Target.createTarget", { url: "about:blank", newWindow: true });
    const { sessionId } = await this.send("Target.attachToTarget", { targetId, flatten: true });
    const tab = new Tab((method, params) => this.send(method, params, sessionId));
    await tab.resize(1280, 800);
    await tab.visit(address);
    return tab;
  }
}

class Tab {
  constructor(send) {
    this.send = send;
  }

  // Calls the function in the page, so it can use nothing but its arguments.
  async run(code, ...values) {
    const expression = `(${code})(...${JSON.stringify(values)})`;
    const reply = await this.send("Runtime.evaluate", { expression, awaitPromise: true, returnByValue: true });
    if (reply.exceptionDetails) throw new Error(reply.exceptionDetails.exception.description);
    return reply.result.value;
  }

  async until(condition, ...values) {
    for (const deadline = Date.now() + 30_000; Date.now() < deadline; await sleep(20)) {
      // There's no page to ask while one is giving way to the next.
      if (await this.run(condition, ...values).catch(() => false)) return;
    }
    throw new Error(`this never came true: ${condition} ${JSON.stringify(values)}`);
  }

  async visit(address) {
    await this.run(() => { window.isLeft = true; });
    await this.send("Page.navigate", { url: address });
    await this.until(() => !window.isLeft && document.querySelector(".entry") !== null);
  }

  async reload() {
    await this.visit(await this.run(() => location.href));
  }

  texts(selector) {
    return this.run(selector => [...document.querySelectorAll(selector)].map(it => it.textContent), selector);
  }

  // Presses the match that shows this text, at once or when the clock reaches `time`.
  async press(selector, text = "", time = 0) {
    await this.until((selector, text) => {
      window.target = [...document.querySelectorAll(selector)].find(it => it.textContent.includes(text));
      return window.target !== undefined;
    }, selector, text);
    await this.run(async time => {
      await new Promise(resolve => setTimeout(resolve, Math.max(time - Date.now(), 0)));
      window.target.click();
    }, time);
  }

  // A change takes a few frames to be measured and drawn.
  settle() {
    return this.run(async () => {
      for (let i = 0; i < 5; i++) await new Promise(requestAnimationFrame);
    });
  }

  resize(width, height) {
    return this.send("Emulation.setDeviceMetricsOverride", { width, height, deviceScaleFactor: 1, mobile: false });
  }
}
