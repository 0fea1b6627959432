// Explains the drill, and offers to forget the student's progress.
import widgets/dialog
import widgets/shortcuts
import ../rules/flaws { place_tolerance }
import ./drill
import ./keys

pub view Help(on.close) {
  fn start_over() {
    detail = "Your tallies, your record of cuts, your open drills and what’s on the sheet will be forgotten."
    if not await dialog.confirm(
      "Start over?",
      detail: detail,
      accept: "Forget them",
      is_destructive: true,
    ) {
      return
    }

    drill.start_over()
    await on.close()
  }

  <dialog.Dialog class="help" aria-label="About the drill" on.close={on.close()}>
    // The browser scrolls to where the focus starts.
    <h2 tabindex="-1" autofocus>"How it works"</h2>
    <p>
      "Each specimen is invented. The glass is the cutting plane, and your sheet is that same square, 100 mm across, as the eyes see it. Draw and label a shape wherever the glass passes through something."
    </p>
    <p>
      "A shape is right if it has the right label, is within {place_tolerance.to_fixed(0)} mm of its place, and has about the right size, stretch and direction."
    </p>
    <p>
      "If you mirror or turn a layout, draw a slanted tube too round or miss a branch, you get a drill on just that. It starts simple and tilts further each time that you get it. The same slip again goes back a step."
    </p>
    <p>
      "After the cut, you read which relationships between two shapes you flipped or flattened. “Your habits” counts those mistakes over your latest cuts."
    </p>
    <p>
      "“Next slice” goes deeper into the specimen that you’ve just cut. You’ve seen inside it, so that earns no step or level, but a slip still counts."
    </p>
    <div class="wide-only"><shortcuts.Sheet commands={keys.commands}/></div>
    <p class="caption">"Your progress is kept in this browser, and isn’t sent anywhere."</p>
    <footer class="row">
      <button class="ghost" on.click={await start_over()}>"Start over"</button>
      <button class="primary end" on.click={on.close()}>"Close"</button>
    </footer>
  </dialog.Dialog>
}
