// A function that runs in the page can't import anything, so withPage runs this there first.
export function addTools() {
  // Holds up the page's thread.
  window.stayBusy = (ms) => {
    for (const end = performance.now() + ms; performance.now() < end; );
  }

  window.stillAnimations = () => {
    const sheet = new CSSStyleSheet()
    sheet.replaceSync("* { animation: none !important; transition: none !important }")
    document.adoptedStyleSheets = [sheet]
  }
}
