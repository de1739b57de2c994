import icons { Icon }
import ../../rules/attempt { Stars }

pub view StarRow(earned: Stars) {
  <span class="stars" role="img" aria-label="{earned} of 3 stars">
    for star in 1..=3 {
      <Icon name={icons.star} class={if star <= earned { "earned" }}/>
    }
  </span>
}
