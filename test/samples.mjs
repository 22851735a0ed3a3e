// Samples that are made by hand, and a way to open the page on them.
export const dyes = ["indigo", "madder", "peacock", "mulberry", "henna"];

// Where Stet keeps the slot "trainee" of the area `:unsent`.
export const saveKey = "stet-account/:unsent/trainee";

// A 2/2 twill. The breaks and the misdraws reach the binding, and one missed pick is in it.
export function sampleOf(dye, grade) {
  const [ends, picks] = [20 + 5 * grade, 12 + 3 * grade];
  const draft = {
    shafts: 4,
    threading: Array.from({ length: ends }, (_, end) => end % 4),
    lifts: Array.from({ length: picks }, (_, pick) => [0b0011, 0b0110, 0b1100, 0b1001][pick % 4]),
  };
  const faults = [
    { broken_end: [0, 0] },
    null,
    { missed_pick: picks - 1 },
    { misdraw: [ends - 1, (ends + 1) % 4] },
    { missed_pick: 7 },
    { broken_end: [ends - 1, 5] },
    { misdraw: [9, 0] },
  ];
  return { pattern: "twill", dye, grade, draft, fault: faults[grade - 1] };
}

function asSaved({ draft, ...rest }) {
  return { ...rest, draft: { ...draft, lifts: Buffer.from(draft.lifts).toString("base64") } };
}

export async function openRoll(page, samples, answered, answer = "pass", level = 1) {
  const answers = Array(answered).fill(answer);
  await page.visitWith(saveKey, { roll: { level, samples: samples.map(asSaved), answers }, record: {} });
}

export async function openExam(page, samples, answers, level = 1) {
  const saved = samples.map(asSaved);
  const sitting = { level, questions: saved.map((sample, at) => ({ sample, answer: answers[at] })) };
  await page.visitWith(saveKey, { roll: { level, samples: saved }, record: {}, standing: { sitting } });
}
