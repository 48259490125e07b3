// Opens the built site in a Chromium that draws its canvases in a GPU process, which a page test's
// doesn't, and drives it by the DevTools protocol.
import { spawn } from "node:child_process";
import { once } from "node:events";
import { mkdtemp, readFile, rm } from "node:fs/promises";
import { createServer } from "node:http";
import { tmpdir } from "node:os";
import { extname, join } from "node:path";

const flags = [
  "--headless",
  "--no-sandbox",
  "--remote-debugging-pipe",
  "--enable-gpu",
  "--use-gl=angle",
  "--use-angle=swiftshader",
  "--enable-unsafe-swiftshader",
  "--ignore-gpu-blocklist",
  "--enable-gpu-rasterization",
  // Otherwise Chromium gives up on its GPU after a few crashes.
  "--disable-gpu-process-crash-limit",
];

const types = { ".html": "text/html", ".js": "text/javascript", ".css": "text/css" };

async function serve(folder) {
  const server = createServer(async (request, response) => {
    const path = request.url === "/" ? "index.html" : request.url;
    const body = await readFile(join(folder, path)).catch(() => null);
    response.writeHead(body ? 200 : 404, { "content-type": types[extname(path)] ?? "text/plain" });
    response.end(body);
  });

  await once(server.listen(0, "127.0.0.1"), "listening");
  return server;
}

// Returns a function that sends a command, and gives its result.
function connect(chromium) {
  const waiting = [];
  let unread = "";
  chromium.stdio[4].setEncoding("utf8").on("data", (text) => {
    const messages = (unread + text).split("\0");
    unread = messages.pop();
    for (const { id, result, error } of messages.map((message) => JSON.parse(message))) {
      if (error) waiting[id].reject(new Error(error.message));
      else if (result) waiting[id].resolve(result);
    }
  });

  chromium.on("exit", () => waiting.forEach(({ reject }) => reject(new Error("Chromium ended"))));
  return (method, params, sessionId) =>
    new Promise((resolve, reject) => {
      const id = waiting.push({ resolve, reject }) - 1;
      chromium.stdio[3].write(`${JSON.stringify({ id, method, params, sessionId })}\0`);
    });
}

// `prepare` runs in the page before the site does. `steps` is given the page.
export async function withPage({ width, height, density, prepare }, steps) {
  const server = await serve(process.env.SITE);
  const profile = await mkdtemp(join(tmpdir(), "chromium-"));
  const program = process.env.CHROME_PATH ?? "chromium";
  const chromium = spawn(program, [...flags, `--user-data-dir=${profile}`], {
    stdio: ["ignore", "ignore", "ignore", "pipe", "pipe"],
    timeout: 300_000,
  });

  const ended = once(chromium, "exit");
  try {
    const browser = connect(chromium);
    const { targetId } = await browser("Target.createTarget", { url: "about:blank" });
    const { sessionId } = await browser("Target.attachToTarget", { targetId, flatten: true });
    const send = (method, params) => browser(method, params, sessionId);

    async function run(code, ...values) {
      const expression = `(${code})(...${JSON.stringify(values)})`;
      const reply = await send("Runtime.evaluate", { expression, awaitPromise: true, returnByValue: true });
      if (reply.exceptionDetails) throw new Error(reply.exceptionDetails.exception.description);
      return reply.result.value;
    }

    await send("Page.enable");
    await send("Page.addScriptToEvaluateOnNewDocument", { source: `(${prepare})()` });
    await send("Emulation.setDeviceMetricsOverride", { width, height, deviceScaleFactor: density, mobile: false });
    await send("Emulation.setEmulatedMedia", { features: [{ name: "prefers-reduced-motion", value: "reduce" }] });
    await send("Page.navigate", { url: `http://127.0.0.1:${server.address().port}/` });
    await steps({ send, run, crashGpu: () => browser("Browser.crashGpuProcess") });
  } finally {
    chromium.kill();
    await ended;
    server.close();
    await rm(profile, { recursive: true, force: true, maxRetries: 10 });
  }
}
