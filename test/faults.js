// Runs in the browser for screen.py and copies.py. It makes a black and white copy of each page, and
// looks at it as a child would. Lengths are in tenths of a millimeter on paper.
const perCssPixel = 254 / 96;
const hatchings = { red: "stripes", yellow: "dots", green: "crosses", blue: "waves" };

// These are the sides of squares.
const middleOfField = 50;  // It fits in any field.
const middleOfDab = 36;  // A dab of paint in the pair's picture has no room for more.
const barePatch = 32;  // A hatching leaves none this large without ink.

// Returns a function that gives the gray of a pixel, from 0 to 255.
function graysOf(image, width, height) {
  const context = new OffscreenCanvas(width, height).getContext("2d");
  context.drawImage(image, 0, 0, width, height);
  const pixels = context.getImageData(0, 0, width, height).data;
  return (x, y) => {
    const at = 4 * (Math.floor(y) * width + Math.floor(x));
    if (pixels[at + 3] !== 255) return 255;
    return (299 * pixels[at] + 587 * pixels[at + 1] + 114 * pixels[at + 2]) / 1000;
  };
}

// Returns a function that says whether the copy is black at a point.
function photocopy(grayAt) {
  return (x, y) => grayAt(x, y) < 128;
}

// A set of points holds each as one number. A row is longer than any page is wide.
const rowLength = 10000;
const pointAt = (x, y) => x + rowLength * y;
const xOf = point => point % rowLength;
const yOf = point => Math.floor(point / rowLength);
const pointsAround = point => [point - 1, point + 1, point - rowLength, point + rowLength];

// Splits black points into marks, which are those that touch, and measures each. `slant` is how thick
// a mark is across the way that stripes run, and `solidity` is how much of its bounds it fills.
function* marksAmong(black) {
  const unseen = new Set(black);
  for (const start of unseen) {
    unseen.delete(start);
    const points = [start];
    for (const point of points) points.push(...pointsAround(point).filter(next => unseen.delete(next)));

    const spread = f => new Set(points.map(f)).size;
    const [width, height, slant] = [spread(xOf), spread(yOf), spread(point => xOf(point) + yOf(point))];
    yield { points, width, height, slant, solidity: points.length / (width * height) };
  }
}

// Says which hatching a mark is plainly part of. One that's cut off may be too small to tell.
function kindOf({ width, height, slant, solidity }, { isCut, scale }) {
  const both = (low, high) => [width, height].every(size => low <= size && size <= high);
  if (both(22, Infinity) && slant <= 9) return "stripes";
  if (width >= 28 && 8 <= height && height <= 20 && solidity < 0.6) return "waves";
  if (isCut) return null;
  if (both(4, 10) && solidity >= 0.55) return "dots";

  // A cross shrinks with its shape, but is never smaller than the largest dot.
  if (both(Math.max(14 * scale, 10), 24) && solidity < 0.55 && slant > 9) return "crosses";
  return `a smudge of ${width} by ${height}, ${Math.round(100 * solidity)}% solid`;
}

// A shape's paint is drawn just before its border.
function hatchingOf(shape) {
  return hatchings[shape.previousElementSibling?.getAttribute("class")] ?? "blank";
}

function onPaper(point, shape) {
  const { x, y } = point.matrixTransform(shape.getCTM());
  return { x: x * perCssPixel, y: y * perCssPixel };
}

// How much a shape is shrunk, as it is on a set's keys.
function scaleOf(shape) {
  return shape.getCTM().a * perCssPixel;
}

// Says what's seen in a square around a shape's center, through a lens that undoes any shrinking.
function hatchingInMiddle(shape, center, side, isBlack) {
  const scale = scaleOf(shape), offset = at => scale * (at - side / 2);
  const square = Array.from({ length: side * side }, (_, at) => pointAt(at % side, Math.floor(at / side)));
  const black = square.filter(point => isBlack(center.x + offset(xOf(point)), center.y + offset(yOf(point))));
  const [largest] = [...marksAmong(black)].sort((a, b) => b.points.length - a.points.length);
  if (!largest) return "blank";

  // Nothing covers the middle, so a stripe has to cross most of it, and a wave all of it.
  const kind = kindOf(largest, { isCut: false, scale: 1 });
  if (kind === "stripes" && Math.min(largest.width, largest.height) < 28) return "broken stripes";
  if (kind === "waves" && largest.width < side) return "broken waves";
  return kind;
}

function sidesOf(polygon) {
  const corners = Array.from(polygon.points, point => onPaper(point, polygon));
  return corners.map((from, at) => [from, corners[(at + 1) % corners.length]]);
}

function centerOfGravity(sides) {
  const sum = f => sides.reduce((total, [a, b]) => total + f(a, b) * (a.x * b.y - b.x * a.y), 0);
  const weight = sum(() => 3);
  return { x: sum((a, b) => a.x + b.x) / weight, y: sum((a, b) => a.y + b.y) / weight };
}

function* faultsOfFields(svg, isBlack, isKey) {
  for (const [at, polygon] of svg.querySelectorAll("polygon").entries()) {
    const sides = sidesOf(polygon);
    for (const [a, b] of sides) {
      const isInked = share => isBlack(a.x + share * (b.x - a.x), a.y + share * (b.y - a.y));
      if (![0.1, 0.3, 0.5, 0.7, 0.9].every(isInked)) yield `shape ${at} has a broken border`;
    }

    if (isKey && polygon.closest("#farm")) continue;  // A number may stand in its middle.
    const meant = hatchingOf(polygon);
    if (meant === "blank" && polygon.closest("#pair")) continue;  // It has dabs of paint in it.
    const seen = hatchingInMiddle(polygon, centerOfGravity(sides), middleOfField, isBlack);
    if (seen !== meant) yield `shape ${at} should show ${meant}, and shows ${seen}`;
  }
}

function* faultsOfDabs(svg, isBlack) {
  for (const dab of svg.querySelectorAll("#pair circle")) {
    const center = onPaper(new DOMPoint(dab.cx.baseVal.value, dab.cy.baseVal.value), dab);
    const [meant, seen] = [hatchingOf(dab), hatchingInMiddle(dab, center, middleOfDab, isBlack)];
    if (seen !== meant) yield `a dab should show ${meant}, and shows ${seen}`;
  }
}

// Returns the points of a shape where its paint should show: those that are clear of its border, and
// of any number's plate.
function clearPointsOf(shape) {
  const box = shape.getBBox();
  const from = onPaper(new DOMPoint(box.x, box.y), shape);
  const to = onPaper(new DOMPoint(box.x + box.width, box.y + box.height), shape);
  const [left, top] = [Math.floor(from.x), Math.floor(from.y)];
  const [width, height] = [Math.ceil(to.x) - left, Math.ceil(to.y) - top];
  const context = new OffscreenCanvas(width, height).getContext("2d");
  context.setTransform(new DOMMatrix().translate(-left, -top).scale(perCssPixel).multiply(shape.getCTM()));
  context.lineJoin = "round";
  context.fill(outlineOf(shape));

  context.globalCompositeOperation = "destination-out";
  const plates = shape.closest("#farm")?.querySelectorAll(":scope > :is(circle, rect)") ?? [];
  for (const inked of [shape, ...plates]) {
    context.lineWidth = Number(inked.getAttribute("stroke-width")) + 3;
    context.stroke(outlineOf(inked));
    if (inked !== shape) context.fill(outlineOf(inked));
  }

  const pixels = context.getImageData(0, 0, width, height).data, points = new Set();
  for (let at = 0; at < width * height; at++) {
    if (pixels[4 * at + 3] > 127) points.add(pointAt(left + at % width, top + Math.floor(at / width)));
  }
  return points;
}

function outlineOf(shape) {
  if (shape.tagName === "polygon") return new Path2D(`M${shape.getAttribute("points")}z`);
  const { x, y, width, height } = shape.getBBox(), outline = new Path2D();
  outline.roundRect(x, y, width, height, shape.tagName === "circle" ? width / 2 : 0);
  return outline;
}

// Every painted shape has to show its own hatching and no other marks, with no bare patch. This looks
// at the whole shape, so it also serves for a key's fields, whose middles are under their numbers.
function* faultsOfHatchings(svg, isBlack) {
  for (const [at, shape] of svg.querySelectorAll("polygon, #pair circle").entries()) {
    const meant = hatchingOf(shape);
    if (meant === "blank") continue;

    const clear = clearPointsOf(shape);
    const black = [...clear].filter(point => isBlack(xOf(point) + 0.5, yOf(point) + 0.5));
    const isCut = mark => mark.points.some(point => pointsAround(point).some(next => !clear.has(next)));
    const scale = scaleOf(shape);
    const kinds = new Set(Array.from(marksAmong(black), mark => kindOf(mark, { isCut: isCut(mark), scale })));
    const seen = [...kinds].filter(kind => kind).sort().join(" and ") || "nothing clear";
    if (seen !== meant) yield `shape ${at} should have only ${meant}, and has ${seen}`;

    const squareOf = point => pointAt(Math.floor(xOf(point) / barePatch), Math.floor(yOf(point) / barePatch));
    const inked = new Set(black.map(squareOf));
    const bare = Map.groupBy([...clear].filter(point => !inked.has(squareOf(point))), squareOf);
    if (bare.values().some(points => points.length === barePatch ** 2)) yield `shape ${at} has a bare patch`;
  }
}

function* faultsOfLayout(svg, height) {
  const paper = svg.getBoundingClientRect();
  const size = [paper.width, paper.height].map(length => Math.round(length * perCssPixel));
  if (size.join() !== `1900,${height}`) yield `the page is ${size.join(" by ")}`;

  for (const element of svg.querySelectorAll("text, polygon")) {
    const { left, top, right, bottom } = element.getBoundingClientRect();
    if (left < paper.left || top < paper.top || right > paper.right || bottom > paper.bottom) {
      yield `off the page: ${element.textContent || element.tagName}`;
    }
  }
}

// Words are measured by their ink, since an accent may reach above its line.
function boundsOfInk(text) {
  const context = document.createElement("canvas").getContext("2d");
  const { fontWeight, fontSize, fontFamily } = getComputedStyle(text);
  context.font = `${fontWeight} ${fontSize} ${fontFamily}`;
  const ink = context.measureText(text.textContent);
  const [{ x, width }, y] = [text.getBBox(), text.y.baseVal[0].value];
  const from = onPaper(new DOMPoint(x, y - ink.actualBoundingBoxAscent), text);
  const to = onPaper(new DOMPoint(x + width, y + ink.actualBoundingBoxDescent), text);
  return { text, from, to };
}

function* faultsOfWords(svg) {
  const lines = Array.from(svg.querySelectorAll("text"), boundsOfInk);
  for (const [at, { text, from, to }] of lines.entries()) {
    const points = parseFloat(getComputedStyle(text).fontSize) * text.getCTM().a * (72 / 96);
    if (points < 6.5) yield `only ${points} points: ${text.textContent}`;
    if (from.y < 0) yield `cut off: ${text.textContent}`;

    for (const other of lines.slice(0, at)) {
      if (["x", "y"].every(axis => from[axis] < other.to[axis] && other.from[axis] < to[axis])) {
        yield `${text.textContent} runs into ${other.text.textContent}`;
      }
    }
  }
}

function* faultsOfCopy(svg, isBlack) {
  const isKey = svg.querySelector("title").textContent.startsWith("Key");
  yield* faultsOfFields(svg, isBlack, isKey);
  yield* faultsOfDabs(svg, isBlack);
  yield* faultsOfHatchings(svg, isBlack);
}

// `png` shows a page of Letter paper at 300%, on the dark ground of Chromium's PDF viewer. Each of
// `places` gives one of this document's pictures by its number, and where it is on that page.
async function faultsOfPrintedPage(png, places) {
  const image = await createImageBitmap(new Blob([Uint8Array.from(atob(png), c => c.charCodeAt())]));
  const grayAt = graysOf(image, image.width, image.height);
  const whiteRun = (length, f) => Array.from({ length }, (_, at) => at).filter(at => f(at) === 255);
  const across = whiteRun(image.width, x => grayAt(x, 40));
  const down = whiteRun(image.height, y => grayAt(across[0] + 20, y));
  if (across.length !== 8.5 * 288 || down.length !== 11 * 288) return ["it isn't shown at 300%"];

  return places.flatMap(({ picture, left, top }) => {
    const svg = document.querySelectorAll("svg")[picture];
    const pixel = length => length * 288 / 254;
    const isBlack = photocopy((x, y) => grayAt(across[0] + pixel(left + x), down[0] + pixel(top + y)));
    return [...faultsOfCopy(svg, isBlack)];
  });
}

// Each <div> of the document holds a picture, as elements and as an image, and says how high it should be.
function faultsOnScreen() {
  return Array.from(document.querySelectorAll("div")).flatMap(({ title, dataset, children: [svg, image] }) => {
    const height = Number(dataset.height);
    const isBlack = photocopy(graysOf(image, 1900, height));
    const faults = [...faultsOfLayout(svg, height), ...faultsOfWords(svg), ...faultsOfCopy(svg, isBlack)];
    return faults.map(fault => `${title}: ${fault}`);
  });
}
