// The islands in order of height, and whether the next wind will move each one.
import icons { Icon }
import ./attention
import ./picture/figure { figures_of }
import ./play

pub view Roster() {
  <section class="roster" aria-label="Islands">
    <h3>"Highest first"</h3>
    for rank, figure in figures_of(play.game.kingdom()) key rank {
      <button
        class="plain"
        class.sunlit={figure.is_sunlit}
        style.border-color={figure.estate.color}
        aria-pressed={attention.pinned_island == rank}
        on.click={attention.toggle_pin(rank)}
        on.pointerenter={attention.hover(rank)}
        on.pointerleave={attention.hover(none)}
      >
        "{figure.estate.label} "
        <small>
          if figure.is_sunlit {
            <Icon name={icons.sun}/><span>"sails"</span>
          } else {
            <Icon name={icons.anchor}/><span>"stays"</span>
          }
        </small>
      </button>
    }
  </section>
}
