// Serves the built site on the loopback address, and opens it in Chromium.
import { spawn } from "node:child_process";
import { once } from "node:events";
import { mkdtemp, readFile, rm } from "node:fs/promises";
import { createServer } from "node:http";
import { tmpdir } from "node:os";
import { extname, join } from "node:path";

const types = { ".html": "text/html", ".css": "text/css", ".js": "text/javascript" };
const screen = { width: 1280, height: 800, deviceScaleFactor: 1, mobile: false };

async function serve(site) {
  const server = createServer(async (request, response) => {
    const { pathname } = new URL(request.url, "http://127.0.0.1");
    const file = join(site, pathname === "/" ? "index.html" : pathname);
    const body = await readFile(file).catch(() => null);
    response.writeHead(body ? 200 : 404, { "content-type": types[extname(file)] ?? "text/plain" });
    response.end(body);
  });
  await once(server.listen(0, "127.0.0.1"), "listening");
  return server;
}

// Speaks the DevTools protocol over a pipe, where each message ends with a zero byte.
function connect(chromium) {
  let lastId = 0, unread = "";
  chromium.stdio[4].setEncoding("utf8").on("data", text => {
    const messages = text.split("\0");
    messages[0] = unread + messages[0];
    unread = messages.pop();
    for (const message of messages.map(it => JSON.parse(it))) {
      chromium.emit(message.method ?? `reply ${message.id}`, message);
    }
  });

  return async (method, params, sessionId) => {
    const id = ++lastId;
    chromium.stdio[3].write(JSON.stringify({ id, method, params, sessionId }) + "\0");
    const [{ result, error }] = await once(chromium, `reply ${id}`);
    if (error) throw new Error(`${method}: ${error.message}`);
    return result;
  };
}

export async function openBrowser(site) {
  const server = await serve(site);
  const profile = await mkdtemp(join(tmpdir(), "jam-"));
  const flags = ["--headless", "--remote-debugging-pipe", `--user-data-dir=${profile}`];

  // Root can't have Chromium's sandbox.
  if (process.getuid?.() === 0) flags.push("--no-sandbox");
  const chromium = spawn(process.env.CHROME_PATH ?? "chromium", flags, {
    stdio: ["ignore", "ignore", "ignore", "pipe", "pipe"],
  });
  const crashed = () => chromium.emit("error", new Error("Chromium stopped early"));
  chromium.on("exit", crashed);
  const send = connect(chromium);

  return {
    // Opens the page in a new tab, where `setup` runs before it loads.
    async openTab(setup) {
      const { targetId } = await send("Target.createTarget", { url: "about:blank" });
      const { sessionId } = await send("Target.attachToTarget", { targetId, flatten: true });
      const tell = (method, params) => send(method, params, sessionId);
      await tell("Page.enable");
      await tell("Emulation.setDeviceMetricsOverride", screen);
      await tell("Page.addScriptToEvaluateOnNewDocument", { source: setup });
      await tell("Page.navigate", { url: `http://127.0.0.1:${server.address().port}/` });

      return {
        tell,
        async evaluate(expression) {
          const { result, exceptionDetails } =
            await tell("Runtime.evaluate", { expression, awaitPromise: true, returnByValue: true });
          if (exceptionDetails) throw new Error(result.description);
          return result.value;
        },
        close: () => send("Target.closeTarget", { targetId }),
      };
    },

    async close() {
      server.close();
      server.closeAllConnections();
      chromium.off("exit", crashed);
      if (chromium.kill()) await once(chromium, "close");
      await rm(profile, { recursive: true, force: true, maxRetries: 10 });
    },
  };
}
