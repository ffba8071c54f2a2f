// Reads the text out of a PDF that Chromium wrote. It knows no more of the format than that takes.
import { inflateSync } from "node:zlib";

// Returns each sheet's text, the colors of ink that it's written in, and the steps that draw it. A
// PDF has no space where a line breaks, so all spaces are left out.
export function sheetsOf(pdf) {
  const source = pdf.toString("latin1");
  const objects = new Map(
    [...source.matchAll(/^(\d+) 0 obj\n(.*?)\nendobj/gms)].map(([, id, body]) => [id, body]),
  );

  function streamOf(object, key) {
    const body = objects.get(object.match(`/${key} (\\d+) 0 R`)[1]);
    const packed = body.slice(body.indexOf("stream\n") + 7, body.lastIndexOf("\nendstream"));
    return inflateSync(Buffer.from(packed, "latin1")).toString("latin1");
  }

  const pages = [...objects.values()].filter((object) => object.startsWith("<</Type /Page\n"));
  return pages.map((page) => {
    const steps = /\/F(\d+) [\d.]+ Tf|<(\w+)> Tj|([\d.]+ [\d.]+ [\d.]+) rg/g;
    const drawing = streamOf(page, "Contents");
    const inks = new Set();
    let text = "", letters, glyphCode, ink;
    for (const [, font, glyphs, color] of drawing.matchAll(steps)) {
      if (font) letters = lettersOf(streamOf(objects.get(font), "ToUnicode"));
      // The map's outlined labels are in a Type 3 font, which has one byte for a glyph and not two.
      if (font) glyphCode = objects.get(font).includes("/Subtype /Type3") ? /../g : /..../g;
      if (color) ink = color;
      if (!glyphs) continue;
      text += glyphs.match(glyphCode).map((glyph) => letters.get(parseInt(glyph, 16))).join("");
      inks.add(ink);
    }

    return { text: text.normalize("NFKC").replace(/\s/g, ""), inks: [...inks], drawing };
  });
}

// Each line of a font's table is a glyph, or a range of them, and the letter that it starts at.
function lettersOf(table) {
  const letters = new Map();
  const lines = table.split("endcodespacerange")[1].matchAll(/^<(\w+)> (?:<(\w+)> )?<(\w+)>$/gm);
  for (const [, first, last = first, spelling] of lines) {
    const [from, to] = [parseInt(first, 16), parseInt(last, 16)];
    const codes = spelling.match(/..../g).map((code) => parseInt(code, 16));
    for (let glyph = from; glyph <= to; glyph++) {
      letters.set(glyph, String.fromCharCode(...codes.map((code) => code + glyph - from)));
    }
  }

  return letters;
}
