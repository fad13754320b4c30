// The picture, with the words and the gauges that are laid over it.
import ../rules/attempt { Attempt }
import ../rules/mountain { Mountain }
import ../rules/track { steps }
import ../rules/words
import ../stars { Stars }
import ../state/playback
import ../state/saved
import ../state/surveyor
import ../state/workshop
import ./post_strips { PostRanges }
import ./scene { Scene }

pub view Stage() {
  <div>
    <div class="stage on-{workshop.chosen.name}">
      <div class="caption" role="status" tabindex="-1">
        if playback.verdict is some(ended) {
          <Verdict ended={ended}/>
        } else {
          <hgroup class="brief">
            <h2>{workshop.site.title}</h2>
            <p>
              "The hotel has ordered a {workshop.site.order.piano_kg} kg {workshop.site.piano.name}. {workshop.site.brief}"
            </p>
          </hgroup>
        }
      </div>
      <Scene/>
      <Gauges/>
    </div>
    if surveyor.is_on { <PostRanges/> }
  </div>
}

view Verdict(ended: Attempt) {
  live is_delivered = ended.run.outcome == :delivered

  <div class="verdict sheet {ended.run.outcome.name}">
    <h2>
      if not playback.has_ended { <small>"Last run: "</small> }
      {words.headline(ended)}
    </h2>
    <p>{words.advice(ended, workshop.site)}</p>
    if surveyor.needs_remedy { <Remedy ended={ended}/> }
    if @is_delivered {
      if not playback.was_counted { <p><b>"A shared railway, so this run isn't counted."</b></p> }
      <footer>
        <Stars count={ended.stars.size}/>
        if workshop.chosen.next() is some(next) {
          <button class="small" on.click={workshop.open(next)}>"On to {next.site().title}"</button>
        } else {
          <Tally/>
        }
      </footer>
    }
  </div>
}

view Remedy(ended: Attempt) {
  <div class="remedy">
    if surveyor.current is some(surveyed) {
      <p>{words.remedy(ended, surveyed.proposal, surveyor.is_on)}</p>
      if surveyor.is_on and surveyed.proposal is some(offered) {
        <button class="small" on.click={workshop.try_out(offered, ended.plan)}>"Try it"</button>
      }
    } else if surveyor.is_cut_off {
      <p>"The foreman is waiting for the network…"</p>
    } else {
      <p>"The foreman is thinking…"</p>
    }
  </div>
}

view Tally() {
  live bests = Mountain.all.filter_map(it => saved.best(it))

  <b class="tally">
    "{@bests.size} of {Mountain.all.size} pianos delivered, for {@bests.sum(it => Int(it.stars)).with_noun("star")}"
  </b>
}

view Gauges() {
  live now = workshop.frame

  <dl class="gauges">
    <div><dt>"Speed"</dt><dd>{words.speed(@now.speed)}</dd></div>
    <div><dt>"Time"</dt><dd>{words.time(@now.seconds)}</dd></div>
    <div><dt>"Piano up"</dt><dd>{words.meters(workshop.track.meters(@now.rig.piano_at))}</dd></div>
    <div>
      <dt>"Tank down"</dt><dd>{words.meters(workshop.track.meters(steps - @now.rig.tank_at))}</dd>
    </div>
    <div><dt>"Aboard"</dt><dd>"{@now.rig.aboard} L"</dd></div>
    <div><dt>"Dumped"</dt><dd>"{@now.rig.dumped} L"</dd></div>
  </dl>
}
