// Samples that are made by hand, and a way to open the page on them.
export const dyes = ["indigo", "madder", "peacock", "mulberry", "henna"];

// Where Stet keeps the slot "trainee" of the area `:unsent`.
export const saveKey = "stet-account/:unsent/trainee";

// A 2/2 twill with this fault, or with none if that's null. Threads and shafts count from 0.
export function sampleOf(dye, grade, fault) {
  const [ends, picks] = [20 + 5 * grade, 12 + 3 * grade];
  const draft = {
    shafts: 4,
    threading: Array.from({ length: ends }, (_, end) => end % 4),
    lifts: Array.from({ length: picks }, (_, pick) => [0b0011, 0b0110, 0b1100, 0b1001][pick % 4]),
  };
  return { pattern: "twill", dye, grade, draft, fault };
}

// These are enough for a roll, which needs a flawless sample and two flawed ones.
export const brokenSample = sampleOf("indigo", 1, { broken_end: [0, 0] });
export const flawlessSample = sampleOf("indigo", 2, null);
export const missedSample = sampleOf("indigo", 3, { missed_pick: 20 });

export const fourFaults = [null, { broken_end: [3, 0] }, { missed_pick: 7 }, { misdraw: [9, 0] }];

// Samples that have these faults by turns, starting `shift` along. Twenty are enough for a test.
export function samplesByTurns(count, grade, faults = fourFaults, shift = 0) {
  return Array.from({ length: count }, (_, at) => sampleOf("indigo", grade, faults[(at + shift) % faults.length]));
}

export const rejection = (cause, end, pick) => ({ reject: { cause, mark: { end, pick } } });

function asSaved({ draft, ...rest }) {
  return { ...rest, draft: { ...draft, lifts: Buffer.from(draft.lifts).toString("base64") } };
}

export async function openRoll(page, samples, answered, answer = "pass", level = 1) {
  const answers = Array(answered).fill(answer);
  await page.visitWith(saveKey, { roll: { level, samples: samples.map(asSaved), answers }, record: {} });
}

export async function openExam(page, samples, answers, level = 1) {
  const saved = samples.map(asSaved);
  const sitting = { level, questions: saved.map((sample, at) => ({ sample, answer: answers[at] })) };
  await page.visitWith(saveKey, { roll: { level, samples: saved }, record: {}, standing: { sitting } });
}
