// The helpers that a script gets when it runs in the page. This function is sent there as text, so it
// can use nothing else of this file's.
export function pageHelpers() {
  const pause = (ms) => new Promise((resolve) => setTimeout(resolve, ms));

  // Presses each of these buttons, and waits for one that isn't there yet.
  async function press(...labels) {
    for (const label of labels) {
      const find = () => [...document.querySelectorAll("button")].find(
        (button) => (button.ariaLabel ?? button.textContent.trim()) === label,
      );
      for (let tries = 0; tries < 4000 && !find(); tries++) await pause(5);
      if (!find()) throw new Error(`there's no button called ${label}`);
      find().click();
      await pause(5);
    }
  }

  // Waits for the page's animations to end, or for just these elements' own.
  function settle(owners = [document]) {
    const animations = owners.flatMap((owner) => owner.getAnimations());
    return Promise.allSettled(animations.map((animation) => animation.finished));
  }

  return { pause, press, settle };
}
