// Prints the built page in Chromium, and reads back the words of the PDF that it writes.
import { execFile } from "node:child_process"
import { once } from "node:events"
import { existsSync, mkdtempSync, readFileSync, rmSync } from "node:fs"
import { createServer } from "node:http"
import { tmpdir } from "node:os"
import { join } from "node:path"
import { promisify } from "node:util"
import { inflateSync } from "node:zlib"

// Serves the site, with a paper size and a script that runs before the page's own, and prints it.
export async function print(paper, script) {
  const added = `<script src="/first.js"></script><style>@page { size: ${paper} landscape }</style>`
  const page = readFileSync(join(process.env.SITE, "index.html"), "utf8")
  const server = createServer((request, response) => {
    const file = join(process.env.SITE, request.url)
    response.setHeader("content-type", request.url === "/" ? "text/html" : "text/javascript")
    if (request.url === "/") response.end(page.replace("</head>", `${added}</head>`))
    else if (request.url === "/first.js") response.end(script)
    else response.end(existsSync(file) ? readFileSync(file) : "")
  })

  await once(server.listen(0, "127.0.0.1"), "listening")
  const folder = mkdtempSync(join(tmpdir(), "paper-"))
  try {
    const options = [
      "--headless",
      "--no-sandbox",
      "--no-pdf-header-footer",
      "--virtual-time-budget=30000",
      `--user-data-dir=${folder}`,
      `--print-to-pdf=${folder}/plan.pdf`,
      `http://127.0.0.1:${server.address().port}/`,
    ]
    const chromium = process.env.CHROME_PATH ?? process.env.CHROME ?? "chromium"
    await promisify(execFile)(chromium, options, { timeout: 120_000 })
    return readFileSync(`${folder}/plan.pdf`, "latin1")
  } finally {
    server.close()
    rmSync(folder, { recursive: true, force: true })
  }
}

// Each sheet's runs of text, with where each begins, in points from the bottom left corner.
export function sheetsOf(pdf) {
  const object = id => pdf.slice(pdf.indexOf(`\n${id} 0 obj`)).split("\nendobj", 1)[0]
  const linked = (from, name) => object(from.match(`/${name} (\\d+) 0 R`)[1])
  const stream = from => inflateSync(Buffer.from(from.split("stream\n")[1], "latin1")).toString()
  return [...pdf.matchAll(/\n(\d+) 0 obj\n<<\/Type \/Page\n/g)].map(([, id]) => {
    const page = object(id)
    const font = name => lettersOf(stream(linked(linked(page, name), "ToUnicode")))
    return runsOf(stream(linked(page, "Contents")), font)
  })
}

// The letter that each of a font's codes stands for.
function lettersOf(map) {
  const letters = []
  for (const [, ...codes] of map.split("endcodespacerange")[1].matchAll(/<(\w+)>(?: <(\w+)>)? <(\w+)>/g)) {
    const [first, last, letter] = codes.map(code => parseInt(code ?? codes[0], 16))
    for (let code = first; code <= last; code++) letters[code] = String.fromCharCode(letter + code - first)
  }

  return letters
}

// Nothing on the page is rotated, so a transform is a scale and a shift each way.
function runsOf(content, font) {
  const [runs, saved] = [[], []]
  let [letters, wide, high, left, bottom] = [[], 1, 1, 0, 0]
  for (const line of content.split("\n")) {
    const words = line.split(" ")
    const [a, , , d, e, f] = words.map(Number)
    const [x, y] = [left + e * wide, bottom + f * high]
    switch (words.at(-1)) {
      case "q": saved.push([wide, high, left, bottom]); break
      case "Q": [wide, high, left, bottom] = saved.pop(); break
      case "cm": [wide, high, left, bottom] = [a * wide, d * high, x, y]; break
      case "Tf": letters = font(words[0].slice(1)); break
      case "Tm": runs.push({ text: "", x, y }); break
      case "Tj":
        for (const code of words.at(-2).match(/\w{4}/g)) runs.at(-1).text += letters[parseInt(code, 16)]
    }
  }

  return runs
}
