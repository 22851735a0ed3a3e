// Selectors for the page's controls. Numbers count from 1.
export const tab = (number) => `[role=tab]:nth-of-type(${number})`;

export const cause = (number) => `.causes button:nth-child(${number})`;
export const tellTheFixer = ".ticket > .primary";
export const passTheCloth = ".ticket > button:last-child";

export const verdictTag = ".verdict-tags button";
export const showTheMarks = ".comparison [role=switch]";
export const leaveVerdict = ".verdict button";
export const reviewSample = ".samples button";
export const leaveReport = ".summary button";

export const startOver = ".history footer button";
export const startTest = ".next button";
export const answerTag = (number) => `.answer-tags li:nth-child(${number}) button`;
export const handIn = ".hand-in button";

export const decline = "dialog button:first-of-type";
export const agree = "dialog button:last-of-type";
