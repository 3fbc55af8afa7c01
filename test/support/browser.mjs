// Opens the built site in Chromium, and drives it by the DevTools protocol.
import { spawn } from "node:child_process";
import { once } from "node:events";
import { existsSync, mkdtempSync, readFileSync, rmSync } from "node:fs";
import { createServer } from "node:http";
import { tmpdir } from "node:os";
import { delimiter, extname, join } from "node:path";
import { setTimeout as sleep } from "node:timers/promises";

const contentTypes = { ".js": "text/javascript", ".css": "text/css", ".svg": "image/svg+xml" };
const patienceMs = 60_000;

// On a busy machine, Chromium 156's compositor thread can miss that a frame's tiles are done, and
// the tab then waits for it forever. That thread only draws the screen, and has no part in a PDF.
const switchedOff = ["--disable-threaded-compositing", "--disable-background-networking"];

// Each call gets a browser of its own, with nothing saved in it.
export async function withTab(use) {
  const program = findChromium();
  const server = createServer(serve).listen(0, "127.0.0.1");
  await once(server, "listening");

  const profile = mkdtempSync(join(tmpdir(), "essay-marker-"));
  const flags = ["--headless", "--remote-debugging-pipe", `--user-data-dir=${profile}`];
  if (process.env.STET_NO_BROWSER_SANDBOX === "1") flags.push("--no-sandbox");
  const chromium = spawn(program, [...flags, ...switchedOff], {
    stdio: ["ignore", "ignore", "pipe", "pipe", "pipe"],
    timeout: 4 * patienceMs,
  });

  // Its helpers share this pipe, so once that has closed, none is still writing to the profile.
  chromium.stderr.resume();
  const exited = once(chromium, "close");

  try {
    const send = connect(chromium, exited);
    const { targetId } = await send("Target.createTarget", { url: "about:blank" });
    const { sessionId } = await send("Target.attachToTarget", { targetId, flatten: true });
    const origin = `http://127.0.0.1:${server.address().port}`;
    await use(tab((method, params) => send(method, params, sessionId), origin));
  } finally {
    chromium.kill();
    await exited;
    server.close();
    rmSync(profile, { recursive: true, force: true, maxRetries: 10 });
  }
}

function findChromium() {
  const { CHROME, CHROME_PATH, PATH } = process.env;
  const names = ["chrome-headless-shell", "chromium", "chromium-browser", "google-chrome"];
  const onPath = names.flatMap((name) => PATH.split(delimiter).map((folder) => join(folder, name)));
  const found = CHROME || CHROME_PATH || onPath.find(existsSync);
  if (!found) throw new Error("Put Chromium on PATH, or name it in CHROME_PATH.");
  return found;
}

function serve(request, response) {
  const path = new URL(request.url, "http://127.0.0.1").pathname;
  const type = contentTypes[extname(path)];
  response.setHeader("content-type", type ?? "text/html");
  response.end(readFileSync(join(process.env.SITE, type ? path : "index.html")));
}

// Each message on the pipes is JSON, and ends with a zero byte.
function connect(chromium, exited) {
  const waiting = new Map();
  let unread = "";
  chromium.stdio[4].setEncoding("utf8").on("data", (chunk) => {
    const messages = (unread + chunk).split("\0");
    unread = messages.pop();
    for (const reply of messages.map((text) => JSON.parse(text))) waiting.get(reply.id)?.(reply);
  });

  return async (method, params, sessionId) => {
    const id = waiting.size + 1;
    const replied = new Promise((resolve) => waiting.set(id, resolve));
    chromium.stdio[3].write(`${JSON.stringify({ id, method, params, sessionId })}\0`);
    const { result, error } = await Promise.race([replied, exited]);
    if (!result) throw new Error(`${method}: ${error?.message ?? "Chromium stopped"}`);
    return result;
  };
}

function tab(send, origin) {
  // Waits for an element that has this text, and then calls one of its methods.
  async function reach(selector, text, method) {
    const expression = `{
      const found = [...document.querySelectorAll(${JSON.stringify(selector)})]
        .find((it) => !it.disabled && it.textContent.includes(${JSON.stringify(text)}));
      found?.${method}();
      found !== undefined;
    }`;
    for (const deadline = Date.now() + patienceMs; Date.now() < deadline; await sleep(20)) {
      if ((await send("Runtime.evaluate", { expression })).result.value) return;
    }

    throw new Error(`No ${selector} says "${text}".`);
  }

  return {
    visit: (address) => send("Page.navigate", { url: origin + address }),
    see: (selector, text) => reach(selector, text, "scrollIntoView"),
    click: (selector, text) => reach(selector, text, "click"),
    async type(selector, text) {
      await reach(selector, "", "focus");
      await send("Input.insertText", { text });
    },
    // Calls a function inside the page, with a value that can be written as JSON.
    async run(code, argument) {
      const expression = `(${code})(${JSON.stringify(argument)})`;
      const { exceptionDetails } = await send("Runtime.evaluate", { expression });
      if (exceptionDetails) throw new Error(exceptionDetails.exception.description);
    },
    print: async (paper) => Buffer.from((await send("Page.printToPDF", paper)).data, "base64"),
  };
}
