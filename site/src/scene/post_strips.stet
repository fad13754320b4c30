// What the survey shows of the posts: a strip beside each guide, and one post's ranges in words.
import ../panel/strips
import ../rules/plan { PostIndex }
import ../state/surveyor
import ../state/workshop
import ./drawing

// It's drawn from the valley's level, so a height is as many units up as it has decimeters.
pub view PostStrip(index: PostIndex) {
  live limits = workshop.site.posts[index]
  live found = surveyor.strip_of(:post(index))

  if @found is some(strip) {
    <g class="post-strip" transform={drawing.post_top(index, 0).translation()} aria-hidden="true">
      <rect
        class="backing"
        x="13"
        y={-@limits.high - 3}
        width="14"
        height={@limits.high - @limits.low + 6}
        rx="3"
      />
      for stretch in strip.stretches key stretch.from {
        if stretch.outcome != :delivered {
          <path
            class="stretch {stretch.outcome.name}"
            d="M20 {0.5 - F64(stretch.from)}V{-0.5 - F64(stretch.to)}"
          />
        }
      }
      // These come last, since a narrow one is drawn wider than it is. A drop may hang in front of
      // one, so each has a pointer on the guide's other side.
      for stretch in strip.delivering() key stretch.from {
        <rect
          class="stretch delivered"
          x="14"
          y={-0.5 - F64(stretch.to)}
          width="12"
          height={stretch.to - stretch.from + 1}
        />
        <g transform="translate(0 {-F64(stretch.from + stretch.to) / 2.0})">
          <path class="pointer" d="M-13 0l-10-6v12z"/>
        </g>
      }
    </g>
  }
}

pub view PostRanges() {
  <p id="post-ranges" class="post-ranges sheet">
    if surveyor.listed_post is some(index) {
      <b>"Post {index + 1}: "</b>
      {strips.ranges_text(:post(index))}
    } else {
      <span class="hint">"Hold a post, or Tab to it, to list the heights that deliver."</span>
    }
  </p>
}
