// Reads the text out of a PDF that Chromium wrote. It knows no more of the format than that needs.
import { inflateSync } from "node:zlib";

// Gives each page's text without its spaces, since a PDF has none where a line was broken.
export function pageTexts(pdf) {
  return pageLetters(pdf).map((letters) => letters.map((it) => it.letter).join(""));
}

// Gives each page's letters in the order they're drawn, with how many CSS pixels each one's baseline
// is above the foot of the page.
export function pageLetters(pdf) {
  const found = pdf.toString("latin1").matchAll(/(\d+) 0 obj\n(.*?)\nendobj\n/gs);
  const objects = new Map([...found].map(([, id, body]) => [id, body]));
  const follow = (body, key) => objects.get(body.match(`/${key} (\\d+) 0 R`)[1]);

  function pagesUnder(node) {
    const kids = node.match(/\/Kids \[(.*?)\]/s);
    if (!kids) return [node];
    return [...kids[1].matchAll(/(\d+) 0 R/g)].flatMap(([, id]) => pagesUnder(objects.get(id)));
  }

  const catalog = [...objects.values()].find((body) => body.includes("/Type /Catalog"));
  return pagesUnder(follow(catalog, "Pages")).map((page) => {
    const drawn = [];
    const saved = [];
    let [scale, offset] = [1, 0];
    let letters, baseline;
    const steps = /\/(F\d+) \S+ Tf|<(\w+)> Tj|^([qQ])$|(\S+) \S+ (\S+) (cm|Tm)$/gm;
    for (const step of stream(follow(page, "Contents")).matchAll(steps)) {
      const [, font, glyphs, state, stretch, shift, matrix] = step;
      if (font) letters = lettersByGlyph(stream(follow(follow(page, font), "ToUnicode")));
      if (state === "q") saved.push([scale, offset]);
      if (state === "Q") [scale, offset] = saved.pop();
      if (matrix === "cm") [scale, offset] = [scale * stretch, offset + scale * shift];
      if (matrix === "Tm") baseline = ((offset + scale * shift) * 96) / 72;
      if (glyphs) {
        // This takes apart a ligature such as "fi".
        const text = glyphs.replace(/..../g, (glyph) => letters.get(hex(glyph))).normalize("NFKC");
        for (const letter of text.replace(/\s/g, "").split("")) drawn.push({ letter, baseline });
      }
    }

    return drawn;
  });
}

const hex = (digits) => parseInt(digits, 16);

function stream(body) {
  const packed = body.match(/stream\n(.*)\nendstream/s)[1];
  return inflateSync(Buffer.from(packed, "latin1")).toString("latin1");
}

// A line of a font's table has one glyph or a range of them, and then the first one's letter.
function lettersByGlyph(table) {
  const letters = new Map();
  const lines = table.split("endcodespacerange")[1].matchAll(/^<(\w+)> (?:<(\w+)> )?<(\w+)>$/gm);
  for (const [, first, last = first, letter] of lines) {
    for (let step = 0; step <= hex(last) - hex(first); step++) {
      const units = letter.match(/..../g).map((unit) => hex(unit) + step);
      letters.set(hex(first) + step, String.fromCharCode(...units));
    }
  }

  return letters;
}
