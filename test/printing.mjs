#!/usr/bin/env node
// No student is handed part of another's copy. A page test isn't split into sheets of paper, so this
// prints the built site to PDF, and reads back each sheet.
import assert from "node:assert/strict";
import { test } from "node:test";
import { withTab } from "./support/browser.mjs";
import { pageTexts } from "./support/pdf.mjs";

const letter = { paperWidth: 8.5, paperHeight: 11 };
const a4 = { paperWidth: 8.27, paperHeight: 11.69 };

test("marked copies that are printed together have the sheets that each has alone", () =>
  withTab(async (tab) => {
    await tab.visit("/");
    await tab.click("button", "Try a sample class");

    const alone = [];
    for (const student of ["Maya Okafor", "Daniel Reyes", "Priya Raman", "Tyler Brandt"]) {
      await tab.click(".roster a", student);
      await tab.see(".roster [aria-current]", student);
      await tab.click("a", "Student's copy");
      await tab.see("button", "Print 1 copy");
      const sheets = pageTexts(await tab.print(letter));
      assert.ok(sheets[0].includes(student.replace(" ", "")), `${student} is on the first sheet`);
      alone.push(...sheets);
      await tab.click("nav a", "Mark");
    }

    await tab.see(".roster a", "Maya Okafor");
    await tab.click("nav a", "Hand back");
    await tab.see("button", "Print 4 copies");
    assert.deepEqual(pageTexts(await tab.print(letter)), alone);
  }));

test("thirty pasted essays print whole, and no sheet has two students on it", () =>
  withTab(async (tab) => {
    const essays = Array.from({ length: 30 }, (_, at) => madeUpEssay(at + 1));
    await tab.visit("/");
    await tab.click("button", "Paste your essays");
    await tab.type("#pasted", essays.map((it) => `${it.student}\n${it.text}`).join("\n---\n"));
    await tab.click("button", "Add 30 essays");
    for (const { student } of essays) {
      await tab.see(".roster [aria-current]", student);
      await tab.click("button", "Done with this essay");
    }

    await tab.see("button", "Print 30 copies");
    for (const paper of [letter, a4]) {
      const sheets = pageTexts(await tab.print(paper)).map(signedWords);
      assert.deepEqual(sheets.flat(), essays.flatMap((it) => signedWords(it.student + it.text)));
      for (const [at, words] of sheets.entries()) {
        const students = new Set(words.map((word) => word.match(/\d+/)[0]));
        assert.equal(students.size, 1, `sheet ${at + 1} has students [${[...students]}]`);
      }
    }
  }));

// Its name and each of its words say whose they are. The lengths differ, so that the essays end at
// all heights of a sheet.
function madeUpEssay(number) {
  const paragraphs = Array.from({ length: number }, (_, paragraph) =>
    Array.from({ length: 50 }, (_, word) => `[${number}:${paragraph * 50 + word}]`).join(" "),
  );
  return { student: `Student [${number}]`, text: paragraphs.join("\n") };
}

function signedWords(text) {
  return text.match(/\[[\d:]+\]/g) ?? [];
}
