// The title, and a tab for each mountain with the best that's been done there.
import icons { Icon }
import widgets/tabs
import ./help { Help }
import ./rules/mountain { Mountain }
import ./sound/speaker
import ./stars { Stars }
import ./state/saved
import ./state/sharing
import ./state/workshop

pub view Masthead() {
  <header class="masthead">
    <h1>"Piano " <i>"to the"</i> " Summit"</h1>
    <tabs.Tabs
      id="mountains"
      aria-label="Mountains"
      items={Mountain.all}
      selected={workshop.chosen}
      on.select={workshop.open(value)}
    >
      view label(item) { <MountainLabel item={item}/> }
    </tabs.Tabs>
    <div class="tools">
      <button
        class="ghost icon"
        aria-label={if speaker.is_on { "Turn the sound off" } else { "Turn the sound on" }}
        on.click={speaker.toggle()}
      >
        <Icon name={if speaker.is_on { icons.volume_2 } else { icons.volume_x }}/>
      </button>
      <button
        class="ghost icon"
        aria-label="Copy a link to this railway"
        data-tip="Copy a link to this railway"
        on.click={sharing.copy_link()}
      >
        <Icon name={icons.link}/>
      </button>
      <Help/>
    </div>
  </header>
}

view MountainLabel(item: Mountain) {
  live best = saved.best(item)

  <span>{item.site().title}</span>
  <span class="progress">
    if @best is not none {
      <span class="tick" role="img" aria-label="delivered"><Icon name={icons.check}/></span>
    }
    <Stars count={@best?.stars else 0}/>
  </span>
}
