#!/usr/bin/env node
// No student is handed part of another's copy, and each note stays by its passage. A page test isn't
// split into sheets of paper, so this prints the built site to PDF, and reads back each sheet.
import assert from "node:assert/strict";
import { test } from "node:test";
import { withTab } from "./support/browser.mjs";
import { pageLetters, pageTexts } from "./support/pdf.mjs";

const letter = { paperWidth: 8.5, paperHeight: 11 };
const a4 = { paperWidth: 8.27, paperHeight: 11.69 };

test("marked copies that are printed together have the sheets that each has alone", () =>
  withTab(async (tab) => {
    await tab.visit("/");
    await tab.click("button", "Try a sample class");

    const alone = [];
    for (const student of ["Maya Okafor", "Daniel Reyes", "Priya Raman", "Tyler Brandt"]) {
      await tab.click(".roster a", student);
      await tab.see(".roster [aria-current]", student);
      await tab.click("a", "Student's copy");
      await tab.see("button", "Print 1 copy");
      const sheets = pageTexts(await tab.print(letter));
      assert.ok(sheets[0].includes(student.replace(" ", "")), `${student} is on the first sheet`);
      alone.push(...sheets);
      await tab.click("nav a", "Mark");
    }

    await tab.see(".roster a", "Maya Okafor");
    await tab.click("nav a", "Hand back");
    await tab.see("button", "Print 4 copies");
    assert.deepEqual(pageTexts(await tab.print(letter)), alone);
  }));

test("thirty pasted essays print whole, and no sheet has two students on it", () =>
  withTab(async (tab) => {
    const essays = Array.from({ length: 30 }, (_, at) => madeUpEssay(at + 1));
    await tab.visit("/");
    await tab.click("button", "Paste your essays");
    await tab.type("#pasted", essays.map((it) => `${it.student}\n${it.text}`).join("\n---\n"));
    await tab.click("button", "Add 30 essays");
    for (const { student } of essays) {
      await tab.see(".roster [aria-current]", student);
      await tab.click("button", "Done with this essay");
    }

    await tab.see("button", "Print 30 copies");
    for (const paper of [letter, a4]) {
      const sheets = pageTexts(await tab.print(paper)).map(signedWords);
      assert.deepEqual(sheets.flat(), essays.flatMap((it) => signedWords(it.student + it.text)));
      for (const [at, words] of sheets.entries()) {
        const students = new Set(words.map((word) => word.match(/\d+/)[0]));
        assert.equal(students.size, 1, `sheet ${at + 1} has students [${[...students]}]`);
      }
    }
  }));

for (const filler of ["word", "שלום"]) {
  test(`a printed note starts on its highlight's line and sheet, among words like "${filler}"`, () =>
    withTab(async (tab) => {
      await tab.visit("/");
      await tab.click("button", "Try a sample class");
      await tab.see(".roster a", "Maya Okafor");
      await tab.run(saveEssay, essayWithMarks(filler, 120));
      await tab.visit("/copies");
      await tab.see("button", "Print 1 copy");

      for (const paper of [letter, a4]) {
        const sheets = pageLetters(await tab.print(paper));

        // "Fix first" comes before the essay, and has the same words.
        const words = placesOf(sheets, /Marked/g).slice(-120);
        const notes = placesOf(sheets, /\dCommasplice/g).slice(-120);
        assert.deepEqual([words.length, notes.length], [120, 120]);
        assert.equal(placesOf(sheets, /Serious/g).length, 40);
        for (const [at, word] of words.entries()) {
          assert.equal(notes[at].sheet, word.sheet, `note ${at + 1}'s sheet`);
          assert.ok(Math.abs(notes[at].baseline - word.baseline) < 8, `note ${at + 1}'s height`);
        }
      }
    }));
}

// Its passages are a few lines apart, so that they fall at all heights of a sheet.
function essayWithMarks(filler, count) {
  let text = "";
  const passages = Array.from({ length: count }, (_, at) => {
    text += `${filler} `.repeat(45 + (at % 13));
    const start = Buffer.byteLength(text);
    text += at % 4 === 3 ? "Marked\n" : "Marked ";
    return { start, end: start + "Marked".length };
  });
  return { text, passages };
}

// This runs in the page. Each note has a second line, so some fall across the end of a sheet.
// Every third is serious.
function saveEssay({ text, passages }) {
  const key = Object.keys(localStorage).find((it) => it.endsWith("/assignment"));
  const work = JSON.parse(localStorage[key]);
  const comment = work.bank.find((it) => it.title === "Comma splice").id;
  const note = "Look again.";
  const marks = passages.map((passage, at) => ({ comment, passage, note, is_flagged: at % 3 === 0 }));
  work.essays = [{ ...work.essays[0], text, marks }];
  localStorage[key] = JSON.stringify(work);
}

// Where each match ends, in reading order.
function placesOf(sheets, pattern) {
  return sheets.flatMap((letters, sheet) =>
    [...letters.map((it) => it.letter).join("").matchAll(pattern)]
      .map((found) => ({ sheet, baseline: letters[found.index + found[0].length - 1].baseline }))
      .sort((a, b) => b.baseline - a.baseline),
  );
}

// Its name and each of its words say whose they are. The lengths differ, so that the essays end at
// all heights of a sheet.
function madeUpEssay(number) {
  const paragraphs = Array.from({ length: number }, (_, paragraph) =>
    Array.from({ length: 50 }, (_, word) => `[${number}:${paragraph * 50 + word}]`).join(" "),
  );
  return { student: `Student [${number}]`, text: paragraphs.join("\n") };
}

function signedWords(text) {
  return text.match(/\[[\d:]+\]/g) ?? [];
}
