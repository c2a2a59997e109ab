// Reads the text of a PDF that Chromium has saved, with all its spaces left out.
import { inflateSync } from "node:zlib";

export function pdfText(pdf) {
  const file = pdf.toString("latin1");
  const objects = new Map([...file.matchAll(/(\d+) 0 obj\n(.*?)\nendobj/gs)].map(([, id, body]) => [id, body]));
  const follow = (body, name) => objects.get(new RegExp(`/${name} (\\d+) 0 R`).exec(body)[1]);

  let text = "", letters;
  for (const page of [...objects.values()].filter((body) => /^<<\/Type \/Page\s/.test(body))) {
    for (const [, font, glyphs] of stream(follow(page, "Contents")).matchAll(/\/(F\d+) [\d.]+ Tf|<(\w+)> Tj/g)) {
      if (font) letters = lettersOf(stream(follow(follow(page, font), "ToUnicode")));
      else for (const glyph of glyphs.match(/.{4}/g) ?? []) text += letters.get(parseInt(glyph, 16)) ?? "";
    }
  }
  return text.replace(/\s/g, "");
}

function stream(body) {
  const start = body.indexOf("stream\n") + 7;
  const bytes = Buffer.from(body.slice(start), "latin1");
  return String(body.slice(0, start).includes("/FlateDecode") ? inflateSync(bytes) : bytes);
}

// A font's table has lines of "<glyph> <letter>", and of "<first glyph> <last glyph> <first letter>".
function lettersOf(table) {
  const letters = new Map();
  for (const line of table.split("endcodespacerange")[1].match(/^<.*>$/gm)) {
    const numbers = line.match(/\w+/g).map((hex) => parseInt(hex.slice(0, 4), 16));
    const [first, last, letter] = [numbers[0], numbers.at(-2), numbers.at(-1)];
    for (let glyph = first; glyph <= last; glyph++) letters.set(glyph, String.fromCharCode(letter + glyph - first));
  }
  return letters;
}
