// Reads lightness from Chromium's pictures. Code that `page.run` runs in the page can call the first
// three of these functions by name.

// Places are in the picture's own pixels, and anything outside it is black. A lightness is WCAG's
// luminance, from about 0 for black to 1 for white.
export async function readPicture(png) {
  const bytes = Uint8Array.from(atob(png), (letter) => letter.charCodeAt(0));
  const bitmap = await createImageBitmap(new Blob([bytes]));
  const { width, height } = bitmap;
  const context = new OffscreenCanvas(width, height).getContext("2d", { willReadFrequently: true });
  context.drawImage(bitmap, 0, 0);
  const { data } = context.getImageData(0, 0, width, height);
  const linear = Array.from({ length: 256 }, (_, channel) => ((channel / 255 + 0.055) / 1.055) ** 2.4);

  function lightAt(x, y) {
    if (x < 0 || y < 0 || x >= width || y >= height) return linear[0];
    const at = 4 * (Math.floor(y) * width + Math.floor(x));
    return 0.2126 * linear[data[at]] + 0.7152 * linear[data[at + 1]] + 0.0722 * linear[data[at + 2]];
  }

  // This gives them row by row.
  function lightsIn(x, y, columns, rows) {
    const lights = [];
    for (let row = 0; row < Math.floor(rows); row++) {
      for (let column = 0; column < Math.floor(columns); column++) lights.push(lightAt(x + column, y + row));
    }
    return lights;
  }

  return { width, height, lightAt, lightsIn };
}

// This is WCAG's measure, where 1 means that they're equally light. It's below 1 if the first is darker.
export function timesLighter(light, other) {
  return (light + 0.05) / (other + 0.05);
}

// The same measure, whichever of them is lighter.
export function contrast(one, other) {
  return Math.max(timesLighter(one, other), timesLighter(other, one));
}

// This runs in the page. It gives the lightness of the middle of each crossing of the cloth in this
// box, row by row.
export async function crossingLights(png, box, ends, picks) {
  const picture = await readPicture(png);
  const cell = (box.width / ends) * devicePixelRatio;
  const middle = (start, thread) => Math.round(start * devicePixelRatio + (thread + 0.3) * cell);
  const side = Math.round(0.4 * cell);
  return Array.from({ length: picks }, (_, pick) =>
    Array.from({ length: ends }, (_, end) => {
      const lights = picture.lightsIn(middle(box.x, end), middle(box.y, pick), side, side);
      return lights.reduce((sum, light) => sum + light) / lights.length;
    }),
  );
}
