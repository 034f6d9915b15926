// Rosters in the form that the page has always saved them in.
export const today = Math.floor(Date.now() / 86_400_000);

export const cell = (id, day) => `#cell-${id}-${today + day}`;

// `first` and `last` count from today, and `entry_on` is given a day's number.
export function person(id, name, first, last, entry_on) {
  const entries = Array.from({ length: last - first + 1 }, (_, at) => entry_on(today + first + at));
  return { id, name, role: "Captain", schedule: { entries } };
}

export async function open_with(browser, roster) {
  await browser.leave();
  await browser.run(text => localStorage.setItem("roster", text), JSON.stringify(roster));
  await browser.open();
}

// Takes up all the room that local storage has left.
export function fill_storage(browser) {
  return browser.run(() => {
    let filler = "";
    for (let size = 2 ** 23; size >= 1; size /= 2) {
      try {
        localStorage.setItem("filler", filler + "x".repeat(size));
        filler += "x".repeat(size);
      } catch {}
    }
  });
}
