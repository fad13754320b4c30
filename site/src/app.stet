// Piano to the Summit: a puzzle about a railway that's driven by the weight of water.
import site
import widgets/tabs
import widgets/toasts
import widgets/tooltips
import ./commands
import ./graphs/graphs { Graphs }
import ./logbook { Logbook }
import ./masthead { Masthead }
import ./panel/panel { Panel }
import ./rules/record
import ./scene/stage { Stage }
import ./state/probe
import ./state/saved
import ./state/sharing
import ./state/workshop

// A survey is thousands of runs, which take a third as long in Wasm.
const config = site.Config { wasm: ["site/src/rules/survey"] }

// No run reaches the record but by `keep_if_best`, which takes only the player's own.
claim never uses record.keep_best except [saved.keep_if_best]

task open_shared_plan { sharing.open_link() }

view Page() {
  <div
    class="page"
    on.keydown={
      probe.set_tabbing(event.key == "Tab")
      commands.press(event)
    }
    on.pointerdown={probe.set_tabbing(false)}
    // While a handle is held, no finger may scroll, since that would call off the drag.
    on.touchmove={if workshop.grip is not none { event.prevent_default() }}
  >
    <Masthead/>
    <main>
      <tabs.Panel id="mountains" class="game">
        <Stage/>
        <Panel/>
        <Graphs/>
        <Logbook/>
      </tabs.Panel>
    </main>
    <toasts.ToastList/>
    <tooltips.Tooltips/>
  </div>
}
