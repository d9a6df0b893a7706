// Where an operator chooses focal lengths, and sees the set that goes with their favorite. The
// address holds all of their choices, so it can be sent to someone else.
import browser
import calls
import icons { Icon }
import router
import widgets/toasts
import ../../share/lens
import ../../share/sensor { Sensor }
import ../../src/matching
import ./day_field { DayField }
import ./layout { Shell }
import ./length_picker { LengthPicker, SensorOptions }
import ./match_choices { Choices, problem_with_days, read_dates, read_lengths, write_lengths }
import ./plan_forms { SaveDialog }
import ./set_view { SetView }
import ./shoot_dates { dates_text }

view MatchScreen(
  id: Text,
  edit lengths: Text = "",
  edit camera: Sensor = :super_35,
  edit first: Text = "",
  edit last: Text = "",
) at "/match/{id}" in Shell {
  live proposal = await Server.matching.propose(id, read_dates(@first, @last))
  live favorite = @proposal.favorite.details
  live dates = read_dates(@first, @last)
  live dates_problem = problem_with_days(@first, @last)

  // `lengths` is the address's text. The favorite may fill one of those, and the rest are matched.
  live to_match = read_lengths(@lengths).filter(it => not @proposal.is_filled_in(it))
  live filled = @proposal.filled_in()
  live ticked = lens.asked_for(@to_match, @filled)

  // A film needs the same focal lengths whichever lens its set is built around.
  live for_another_favorite = Choices {
    lengths: if @to_match.is_empty() {
      ""
    } else {
      write_lengths(@to_match + [@favorite.focal_length])
    },
    camera: @camera,
    first: @first,
    last: @last,
  }

  live can_save = @proposal.favorite.character is not none
    and lens.is_within_limits(@ticked, @filled)
    and @dates_problem is none

  // The picks follow the workshop, even behind the dialog, so a change stops the next Save once.
  live decision = calls.deciding_on(@proposal.picks_with_favorite(@to_match))

  var is_saving = false

  // The favorite's focal length goes in the address, so it stays if the favorite stops filling it.
  task keep_ticks {
    restart on @ticked

    @lengths = write_lengths(@ticked)
  }

  <title>"A set for {@favorite.title()}"</title>
  <main class="flow">
    <header>
      <hgroup>
        <h1>"A set for the {@favorite.title()}"</h1>
        <p>
          "#{@favorite.serial} · {@favorite.speed()}"
          if @dates is some(dates) { " · {dates_text(dates)}" }
          <span class="screen-only">
            " · "
            <a href={@for_another_favorite.favorites_address()}>"Choose another favorite"</a>
          </span>
        </p>
      </hgroup>
      <div class="row screen-only">
        <button on.click={copy_link()}><Icon name={icons.link}/>"Copy link"</button>
        <button class="primary" disabled={not @can_save} on.click={@is_saving = true}>
          "Save set"
        </button>
      </div>
    </header>
    if @proposal.favorite.character is not none {
      // Stet takes a form that saves nothing for a search. It then doesn't enter old choices again
      // after a reload or Back, or leave a notice of a bad day that outlasts it.
      <form class="card stack screen-only" on.submit={}>
        <div class="row">
          <h2>"Which other focal lengths does the film need?"</h2>
          <label class="end inline-field">
            "Angles of view on"
            <select value={edit @camera}><SensorOptions/></select>
          </label>
        </div>
        <LengthPicker
          proposal={@proposal}
          chosen={@to_match}
          camera={@camera}
          on.change={@lengths = write_lengths(value)}
        />
        <small class="muted">
          "Under each is its angle of view, and how well its closest lens matches your favorite."
        </small>
        <div class="row">
          <DayField label="First day" day={edit @first}/>
          <DayField label="Last day" day={edit @last}/>
          <small class="muted">
            "With the shoot's dates, you're only offered lenses that are free then."
          </small>
        </div>
        if @dates_problem is some(problem) {
          <div class="row">
            <span class="danger" role="alert">
              "{problem} For now, these picks may not be free."
            </span>
            <button type="button" class="small" on.click={(@first, @last) = ("", "")}>
              "Use no dates"
            </button>
          </div>
        }
      </form>
    }
    <SetView proposal={@proposal} wanted={@to_match} camera={@camera}/>
    if @is_saving {
      <SaveDialog
        favorite_id={id}
        camera={@camera}
        dates={@dates}
        seen={@decision.seen}
        on.close={@is_saving = false}
      />
    }
  </main>
}

action copy_link() {
  skip if running

  if await Clipboard.write("{window.origin}{router.url}") {
    toasts.show("Copied. Anyone who signs in can open this link.", kind: :success)
  } else {
    toasts.show("This browser wouldn't copy it. Use its address bar instead.", kind: :error)
  }
}
