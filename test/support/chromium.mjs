// Drives the built site in Chromium, for what a page test can't do: force colors, and read pixels.
import { spawn } from "node:child_process";
import { once } from "node:events";
import { mkdtemp, readFile, rm } from "node:fs/promises";
import { createServer } from "node:http";
import { tmpdir } from "node:os";
import { extname, join } from "node:path";
import { setTimeout as sleep } from "node:timers/promises";

const { SITE, CHROME, CHROME_PATH, STET_NO_BROWSER_SANDBOX } = process.env;
const types = { ".html": "text/html", ".js": "text/javascript", ".css": "text/css" };

// Calls `use` with a tab in a fresh browser.
export async function withTab(use) {
  const server = createServer(serve).listen(0, "127.0.0.1");
  await once(server, "listening");
  const profile = await mkdtemp(join(tmpdir(), "longest-street-"));
  const flags = ["--headless", "--remote-debugging-pipe", `--user-data-dir=${profile}`];
  if (STET_NO_BROWSER_SANDBOX) flags.push("--no-sandbox");
  const stdio = ["ignore", "ignore", "ignore", "pipe", "pipe"];
  const browser = spawn(CHROME_PATH ?? CHROME ?? "chromium", flags, { stdio });
  const call = connect(browser);
  try {
    const { targetId } = await call("Target.createTarget", { url: "about:blank" });
    const { sessionId } = await call("Target.attachToTarget", { targetId, flatten: true });
    const send = (method, params) => call(method, params, sessionId);
    await use(new Tab(send, `http://127.0.0.1:${server.address().port}`));
  } finally {
    call("Browser.close");
    await once(browser, "exit");
    server.close();
    await rm(profile, { recursive: true, maxRetries: 10 });
  }
}

async function serve(request, response) {
  const { pathname } = new URL(request.url, "http://site");
  const file = join(SITE, pathname === "/" ? "index.html" : pathname);
  const body = await readFile(file).catch(() => null);
  response.writeHead(body ? 200 : 404, { "content-type": types[extname(file)] ?? "" }).end(body);
}

// Returns a function that makes one call of the DevTools protocol.
function connect(browser) {
  const callers = [];
  let unread = "";
  browser.stdio[4].setEncoding("utf8").on("data", text => {
    const messages = (unread + text).split("\0");
    unread = messages.pop();
    for (const reply of messages.map(message => JSON.parse(message))) callers[reply.id]?.(reply);
  });

  return (method, params, sessionId) => new Promise((resolve, reject) => {
    const id = callers.length;
    callers.push(({ result, error }) => error ? reject(Error(error.message)) : resolve(result));
    browser.stdio[3].write(JSON.stringify({ id, method, params, sessionId }) + "\0");
  });
}

class Tab {
  constructor(send, origin) { Object.assign(this, { send, origin }); }

  // Runs a function in the page.
  async run(action, ...values) {
    const expression = `(${action})(...${JSON.stringify(values)})`;
    const { result, exceptionDetails } =
      await this.send("Runtime.evaluate", { expression, awaitPromise: true, returnByValue: true });
    if (exceptionDetails) throw Error(result.description);
    return result.value;
  }

  resize([width, height]) {
    const screen = { width, height, deviceScaleFactor: 1, mobile: false };
    return this.send("Emulation.setDeviceMetricsOverride", screen);
  }

  // `media` has the values of media features, by name.
  async visit(address, size, media) {
    const features = Object.entries({ "prefers-reduced-motion": "reduce", ...media })
      .map(([name, value]) => ({ name, value }));
    await this.send("Emulation.setEmulatedMedia", { features });
    await this.resize(size);
    await this.send("Page.navigate", { url: this.origin + address });
    await this.boxes(".desk");
  }

  async texts(selector) {
    await this.boxes(selector);
    return this.run(it => [...document.querySelectorAll(it)].map(at => at.textContent), selector);
  }

  // Where each match is, once there is one and the page is at rest.
  boxes(selector) {
    return this.run(async it => {
      for (const began = Date.now(); !document.querySelector(it); ) {
        if (Date.now() - began > 30_000) throw Error(`nothing matches ${it}`);
        await new Promise(requestAnimationFrame);
      }
      for (let frame = 0; frame < 3; frame++) await new Promise(requestAnimationFrame);
      for (const animation of document.getAnimations()) animation.finish();
      return [...document.querySelectorAll(it)].map(at => at.getBoundingClientRect().toJSON());
    }, selector);
  }

  // The pause keeps two clicks from being taken for a double click.
  async click(selector, index = 0) {
    await sleep(600);
    const { x, y, width, height } = (await this.boxes(selector))[index];
    const press = { x: x + width / 2, y: y + height / 2, button: "left", clickCount: 1 };
    for (const type of ["mousePressed", "mouseReleased"]) {
      await this.send("Input.dispatchMouseEvent", { type, ...press });
    }
    await this.send("Input.dispatchMouseEvent", { type: "mouseMoved", x: 0, y: 0 });
  }

  // A picture of each match, as rows of pixels that are true where they're light.
  async pictures(selector) {
    const boxes = await this.boxes(selector);
    const { data } = await this.send("Page.captureScreenshot");
    return this.run(async (png, boxes) => {
      const bytes = Uint8Array.from(atob(png), letter => letter.charCodeAt(0));
      const bitmap = await createImageBitmap(new Blob([bytes]));
      const pen = new OffscreenCanvas(bitmap.width, bitmap.height).getContext("2d");
      pen.drawImage(bitmap, 0, 0);
      return boxes.map(({ x, y, width, height }) => Array.from({ length: height }, (_, row) => {
        const { data } = pen.getImageData(Math.round(x), Math.round(y) + row, width, 1);
        const isLight = at => data[at] + 2 * data[at + 1] + data[at + 2] > 4 * 127;
        return Array.from({ length: width }, (_, column) => isLight(4 * column));
      }));
    }, data, boxes);
  }
}
