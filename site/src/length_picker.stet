// The focal lengths to choose from, each with its angle of view and how well it can be matched.
import ../../share/lens { FocalLength, millimeters }
import ../../share/proposal { Proposal }
import ../../share/sensor { Sensor }
import ./lineup { Fit }

pub view LengthPicker(
  proposal: Proposal,
  chosen: [FocalLength],
  camera: Sensor,
  on.change: List<FocalLength>,
) {
  live own_length = proposal.favorite.details.focal_length
  live in_stock = proposal.slots.map(slot => slot.focal_length)

  // One that's chosen stays on offer even if it has gone out of stock, so that it can be dropped.
  live lengths = Set.of(@in_stock + chosen + [@own_length]).into_list().sorted()

  fn toggle(length: FocalLength, is_wanted: Bool) {
    var next = chosen.filter(it => it != length)
    if is_wanted { next.push(length) }
    on.change(next.sorted())
  }

  <div class="lengths" role="group" aria-label="Focal lengths">
    for length in @lengths key length {
      is_own = proposal.is_filled_in(length)
      <label class.own={is_own}>
        <input
          type="checkbox"
          aria-label={millimeters(length)}
          checked={is_own or chosen.has(length)}
          disabled={is_own}
          on.change={toggle(length, checked)}
        />
        <b>{millimeters(length)}</b>
        <span class="angle">"{camera.angle_of_view(length)}°"</span>
        if is_own {
          <small>"Favorite"</small>
        } else {
          <BestFit proposal={proposal} length={length}/>
        }
        taken_count = lineup.taken_at(proposal, length)
        if taken_count > 0 { <span class="taken">"{taken_count} taken"</span> }
      </label>
    }
  </div>
}

view BestFit(proposal: Proposal, length: FocalLength) {
  if proposal.favorite.character is some(target)
      and lineup.slot_at(proposal, length).pick is some(pick) {
    fit = Fit(target.worst_difference(pick.look))
    <small class="status {fit.tone}">{fit.name}</small>
  } else {
    <small class="muted">"none"</small>
  }
}

pub view SensorOptions() {
  for choice in Sensor.all { <option value={choice.name}>{choice.label}</option> }
}
