// Where an operator chooses focal lengths, and sees the set that goes with their favorite. The
// address holds all of their choices, so it can be sent to someone else.
import ../../share/sensor { Sensor }
import ../../src/matching
import ./layout { Shell }
import ./length_picker { LengthPicker, SensorOptions }
import ./set_view { SetView }
import ./lineup

view MatchScreen(
  id: Text,
  edit lengths: Text = "",
  edit camera: Sensor = :super_35,
) at "/match/{id}" in Shell {
  live proposal = await Server.matching.propose(id)
  live favorite = @proposal.favorite.details
  live wanted = lineup.read_lengths(@lengths)

  <title>"A set for {@favorite.title()}"</title>
  <main class="flow">
    <header>
      <hgroup>
        <h1>"A set for the {@favorite.title()}"</h1>
        <p>
          "#{@favorite.serial} · {@favorite.speed()}"
          <span class="screen-only">" · " <a href="/">"Choose another favorite"</a></span>
        </p>
      </hgroup>
    </header>
    if @proposal.favorite.character is not none {
      <div class="card stack screen-only">
        <div class="row">
          <h2>"Which other focal lengths does the film need?"</h2>
          <label class="end inline-field">
            "Angles of view on"
            <select value={edit @camera}><SensorOptions/></select>
          </label>
        </div>
        <LengthPicker
          proposal={@proposal}
          chosen={@wanted}
          camera={@camera}
          on.change={@lengths = lineup.write_lengths(value)}
        />
      </div>
    }
    <SetView proposal={@proposal} wanted={@wanted} camera={@camera}/>
  </main>
}
