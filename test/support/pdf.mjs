// Reads the text out of a PDF that Chromium wrote. It knows no more of the format than that needs.
import { inflateSync } from "node:zlib";

// Gives each page's text without its spaces, since a PDF has none where a line was broken.
export function pageTexts(pdf) {
  const found = pdf.toString("latin1").matchAll(/(\d+) 0 obj\n(.*?)\nendobj\n/gs);
  const objects = new Map([...found].map(([, id, body]) => [id, body]));
  const follow = (body, key) => objects.get(body.match(`/${key} (\\d+) 0 R`)[1]);

  function pagesUnder(node) {
    const kids = node.match(/\/Kids \[(.*?)\]/s);
    if (!kids) return [node];
    return [...kids[1].matchAll(/(\d+) 0 R/g)].flatMap(([, id]) => pagesUnder(objects.get(id)));
  }

  const catalog = [...objects.values()].find((body) => body.includes("/Type /Catalog"));
  return pagesUnder(follow(catalog, "Pages")).map((page) => {
    let text = "";
    let letters;
    const drawing = stream(follow(page, "Contents"));
    for (const [, font, glyphs] of drawing.matchAll(/\/(F\d+) \S+ Tf|<(\w+)> Tj/g)) {
      if (font) letters = lettersByGlyph(stream(follow(follow(page, font), "ToUnicode")));
      else text += glyphs.replace(/..../g, (glyph) => letters.get(hex(glyph)));
    }

    // This takes apart a ligature such as "fi".
    return text.normalize("NFKC").replace(/\s/g, "");
  });
}

const hex = (digits) => parseInt(digits, 16);

function stream(body) {
  const packed = body.match(/stream\n(.*)\nendstream/s)[1];
  return inflateSync(Buffer.from(packed, "latin1")).toString("latin1");
}

// A line of a font's table has one glyph or a range of them, and then the first one's letter.
function lettersByGlyph(table) {
  const letters = new Map();
  const lines = table.split("endcodespacerange")[1].matchAll(/^<(\w+)> (?:<(\w+)> )?<(\w+)>$/gm);
  for (const [, first, last = first, letter] of lines) {
    for (let step = 0; step <= hex(last) - hex(first); step++) {
      const units = letter.match(/..../g).map((unit) => hex(unit) + step);
      letters.set(hex(first) + step, String.fromCharCode(...units));
    }
  }

  return letters;
}
