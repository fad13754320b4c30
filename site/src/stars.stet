import icons { Icon }
import ./rules/attempt { Goal }

pub view Star(is_earned: Bool) {
  <Icon name={icons.star} class={if is_earned { "star earned" } else { "star" }}/>
}

pub view Stars(count: Int) {
  <span class="stars" role="img" aria-label="{count} of {Goal.all.size} stars">
    for i in 0..Goal.all.size { <Star is_earned={i < count}/> }
  </span>
}
