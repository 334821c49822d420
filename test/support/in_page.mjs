// The helpers that a script gets when it runs in the page. This function is sent there as text, so it
// can use nothing else of this file's.
export function pageHelpers() {
  const pause = (ms) => new Promise((resolve) => setTimeout(resolve, ms));

  const labelOf = (element) => element.ariaLabel ?? element.textContent.trim();

  // Presses each of these buttons, and waits for one that isn't there yet.
  async function press(...labels) {
    for (const label of labels) {
      const find = () => [...document.querySelectorAll("button")].find((button) => labelOf(button) === label);
      for (let tries = 0; tries < 4000 && !find(); tries++) await pause(5);
      if (!find()) throw new Error(`there's no button called ${label}`);
      find().click();
      await pause(5);
    }
  }

  // Waits for the page's animations to end, or for just these elements' own.
  function settle(owners = [document]) {
    const animations = owners.flatMap((owner) => owner.getAnimations());
    return Promise.allSettled(animations.map((animation) => animation.finished));
  }

  // The elements in a place that match a selector, apart from those that the styles hide.
  const shown = (selector, place = document) =>
    [...place.querySelectorAll(selector)].filter((element) => element.checkVisibility());

  // Whether an element is wholly on a screen of this size, with nothing over its edges.
  function isInSight(element, screen) {
    const { left, top, right, bottom } = element.getBoundingClientRect();
    if (left < 0 || top < 0 || right > screen.width + 0.5 || bottom > screen.height + 0.5) return false;
    const [x, y] = [(left + right) / 2, (top + bottom) / 2];
    const edges = [[x, top + 2], [x, bottom - 2], [left + 2, y], [right - 2, y]];
    return edges.every((point) => element.contains(document.elementFromPoint(...point)));
  }

  return { isInSight, labelOf, pause, press, settle, shown };
}
