// Drives the built site in Chromium through DevTools, for what a page test can't bring about.
import { spawn } from "node:child_process";
import { once } from "node:events";
import { mkdtemp, readFile, rm } from "node:fs/promises";
import { createServer } from "node:http";
import { tmpdir } from "node:os";
import { extname, join } from "node:path";
import { setTimeout as sleep } from "node:timers/promises";

export const mended = "?life=aaaaaaaaaaaa&then=bababa-aaaaa";

const types = { ".html": "text/html", ".js": "text/javascript", ".svg": "image/svg+xml" };

// Gives `use` a tab in a new Chromium, and stops that and the site's server afterward.
export async function withTab(flags, use) {
  const server = createServer(serveSite).listen(0, "127.0.0.1");
  await once(server, "listening");
  const profile = await mkdtemp(join(tmpdir(), "unpick-"));
  const chromium = spawn(
    process.env.CHROME_PATH ?? "chromium",
    [
      "--headless",
      "--remote-debugging-pipe",
      `--user-data-dir=${profile}`,
      ...(process.env.STET_NO_BROWSER_SANDBOX ? ["--no-sandbox"] : []),
      ...flags,
    ],
    { stdio: ["ignore", "ignore", "ignore", "pipe", "pipe"] },
  );
  const exited = once(chromium, "exit");
  const send = connect(chromium);
  try {
    const { targetId } = await send("Target.createTarget", { url: "about:blank" });
    const { sessionId } = await send("Target.attachToTarget", { targetId, flatten: true });
    await use(new Tab(send, sessionId, `http://127.0.0.1:${server.address().port}/`));
  } finally {
    chromium.kill();
    await exited;
    server.close();
    await rm(profile, { recursive: true, force: true, maxRetries: 10 });
  }
}

async function serveSite(request, response) {
  const path = new URL(request.url, "http://site").pathname.replace(/\/$/, "/index.html");
  const body = await readFile(join(process.env.SITE, path)).catch(() => null);
  response.writeHead(body ? 200 : 404, { "content-type": types[extname(path)] ?? "text/plain" });
  response.end(body);
}

// Each message on the pipe is JSON, and ends with a zero byte.
function connect(chromium) {
  const waiting = new Map();
  let lastId = 0;
  let unread = "";
  chromium.stdio[4].setEncoding("utf8").on("data", (chunk) => {
    const messages = (unread + chunk).split("\0");
    unread = messages.pop();
    for (const reply of messages.map((text) => JSON.parse(text))) waiting.get(reply.id)?.(reply);
  });

  return async (method, params = {}, sessionId) => {
    const id = ++lastId;
    chromium.stdio[3].write(JSON.stringify({ id, method, params, sessionId }) + "\0");
    const reply = await new Promise((resolve) => waiting.set(id, resolve));
    waiting.delete(id);
    if (reply.error) throw new Error(`${method}: ${reply.error.message}`);
    return reply.result;
  };
}

// Waits up to half a minute for `isMet`, and then fails with `complaint`.
export async function until(isMet, complaint) {
  const deadline = Date.now() + 30_000;
  while (!(await isMet())) {
    if (Date.now() > deadline) throw new Error(complaint);
    await sleep(100);
  }
}

class Tab {
  constructor(send, sessionId, site) {
    this.sendToBrowser = send;
    this.send = (method, params) => send(method, params, sessionId);
    this.site = site;
    this.media = {};
  }

  // Runs a function in the page, and returns its answer.
  async run(code, ...values) {
    const { result, exceptionDetails } = await this.send("Runtime.evaluate", {
      expression: `(${code})(...${JSON.stringify(values)})`,
      awaitPromise: true,
      returnByValue: true,
    });
    if (exceptionDetails) throw new Error(result.description);
    return result.value;
  }

  resize(width, height) {
    const metrics = { width, height, deviceScaleFactor: 1, mobile: false };
    return this.send("Emulation.setDeviceMetricsOverride", metrics);
  }

  // Takes media features, such as { "forced-colors": "active" }, and leaves the others as they are.
  setMedia(media) {
    Object.assign(this.media, media);
    const features = Object.entries(this.media).map(([name, value]) => ({ name, value }));
    return this.send("Emulation.setEmulatedMedia", { features });
  }

  async visit(query) {
    await this.send("Page.navigate", { url: this.site + query });
    await until(() => this.run(() => !!document.querySelector("main")), `${query} didn't open`);
    await this.nextFrame();
  }

  // Visits an address with motion reduced, and presses these buttons there.
  async open(query, ...presses) {
    await this.setMedia({ "prefers-reduced-motion": "reduce" });
    await this.visit(query);
    for (const words of presses) await this.press(words);
  }

  // The ages, names and notes beside the carpet.
  rows() {
    return this.run(() => document.querySelector(".rows").textContent);
  }

  nextFrame() {
    return this.run(() => new Promise((done) => requestAnimationFrame(() => setTimeout(done))));
  }

  // Presses the first button whose words start with these.
  async press(words) {
    await this.run((words) => {
      const buttons = [...document.querySelectorAll("button")];
      buttons.find((button) => button.textContent.trim().startsWith(words)).click();
    }, words);
    await this.nextFrame();
  }

  // The window, or a part of it, as a PNG in base 64.
  async picture(clip) {
    return (await this.send("Page.captureScreenshot", { clip })).data;
  }

  // Decodes such a PNG, to four bytes for each pixel.
  async pixels(png) {
    const decoded = await this.run(async (png) => {
      const image = await createImageBitmap(new Blob([Uint8Array.fromBase64(png)]));
      const canvas = new OffscreenCanvas(image.width, image.height);
      const pen = canvas.getContext("2d", { willReadFrequently: true });
      pen.drawImage(image, 0, 0);
      return new Uint8Array(pen.getImageData(0, 0, image.width, image.height).data).toBase64();
    }, png);
    return Buffer.from(decoded, "base64");
  }
}
