// Piano to the Summit: a puzzle about a railway that's driven by the weight of water.
import widgets/tabs
import ./commands
import ./graphs/graphs { Graphs }
import ./panel/panel { Panel }
import ./rules/mountain { Mountain }
import ./scene/stage { Stage }
import ./state/workshop

view Page() {
  <div class="page" on.keydown={commands.press(event)}>
    <header class="masthead">
      <h1>"Piano " <i>"to the"</i> " Summit"</h1>
      <tabs.Tabs
        id="mountains"
        aria-label="Mountains"
        items={Mountain.all}
        selected={workshop.chosen}
        on.select={workshop.open(value)}
      >
        view label(item) { <span>{item.site().title}</span> }
      </tabs.Tabs>
    </header>
    <main>
      <tabs.Panel id="mountains" class="game">
        <Stage/>
        <Panel/>
        <Graphs/>
      </tabs.Panel>
    </main>
  </div>
}
