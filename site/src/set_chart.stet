// The chart of a set. Each quality has a panel, in which the favorite is a line and each lens is a
// dot. A set that matches hugs the line, and an odd one out sticks out of the shaded band.
import ../../share/character { Points, Quality, points_text }
import ../../share/lens { millimeters }
import ./character_views { percent }
import ./lineup { Fit, Lineup, Place, close_limit, fair_limit }
import ./wording { difference_text, gap_text }

pub view SetChart(set: Lineup) {
  <figure class="card">
    <div class="panels">
      for quality in Quality.all { <Panel set={set} quality={quality}/> }
    </div>
    <figcaption>
      <span><i class="favorite"></i>"Your favorite"</span>
      <span><i class="close"></i>"Within {points_text(close_limit)}"</span>
      <span><i class="fair"></i>"Within {points_text(fair_limit)}"</span>
      <span><i class="odd"></i>"Odd one out"</span>
    </figcaption>
  </figure>
}

view Panel(set: Lineup, quality: Quality) {
  live target = set.target.of_quality(quality)

  <div class="panel {quality.name}" role="group" aria-label={quality.label}>
    <h3>{quality.label}</h3>
    <div class="plot">
      <div class="guides">
        <Band around={@target} reach={fair_limit}/>
        <Band around={@target} reach={close_limit}/>
        <span class="line" style.left="{percent(@target)}%"></span>
      </div>
      for place in set.places key (place.slot.focal_length, place.is_favorite) {
        <PlotRow set={set} place={place} quality={quality}/>
      }
    </div>
    <div class="axis"><span>"0 {quality.low}"</span><span>"{quality.high} 10"</span></div>
  </div>
}

view Band(around: Points, reach: Points) {
  live from = max(0, percent(around) - percent(reach))
  live to = min(100, percent(around) + percent(reach))

  <span class="band" style.left="{@from}%" style.width="{@to - @from}%"></span>
}

view PlotRow(set: Lineup, place: Place, quality: Quality) {
  live length = millimeters(place.slot.focal_length)

  <div class="plot-row" class.odd-row={place.slot.pick is some(pick) and set.fit(pick) is :odd}>
    <b class="length">{@length}</b>
    if place.slot.pick is some(pick) {
      (target, own) = (set.target.of_quality(quality), pick.look.of_quality(quality))
      gap = set.target.difference(pick.look, quality)
      words = if place.is_favorite { "your favorite" } else { difference_text(set, pick, quality) }
      <span
        class="stem {Fit(gap).name}"
        style.left="{percent(min(own, target))}%"
        style.width="{percent(gap)}%"
      ></span>
      <span
        class="dot {Fit(gap).name}"
        class.favorite={place.is_favorite}
        style.left="{percent(own)}%"
        role="img"
        aria-label="{@length}: {points_text(own)}, {words}"
      >
        {points_text(own)}
      </span>
    } else {
      <small class="no-match">{gap_text(place)}</small>
    }
  </div>
}
