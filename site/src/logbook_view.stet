// A lens's ratings and services, newest first.
import icons { Icon }
import widgets/relative_time { RelativeTime }
import ../../share/character { Quality }
import ../../src/workshop { Logbook, LoggedRating, LoggedService, Period }
import ./layout { Initials }

pub view LogbookView(logbook: Logbook) {
  <section>
    <h2>"Logbook"</h2>
    if logbook.current.ratings.is_empty() and logbook.retired.is_empty() {
      <p class="muted">"Ratings and services will be listed here, for the staff only."</p>
    }
    <ul class="list logbook">
      <PeriodRows period={logbook.current} is_retired={false}/>
      for period in logbook.retired { <PeriodRows period={period} is_retired={true}/> }
    </ul>
  </section>
}

view PeriodRows(period: Period, is_retired: Bool) {
  for i, rating in period.ratings key i {
    <RatingRow rating={rating} is_retired={is_retired or rating.retirement is not none}/>
  }
  if period.began_with is some(service) { <ServiceRow service={service}/> }
}

view RatingRow(rating: LoggedRating, is_retired: Bool) {
  <li class.retired={is_retired}>
    <Initials name={rating.technician}/>
    <div>
      <b>"Rated by {rating.technician}"</b>
      <small><RelativeTime at={rating.rated_at} is_past={true}/></small>
      if not rating.findings.note.is_blank() { <p class="note">{rating.findings.note}</p> }
      if rating.retirement is some(retirement) {
        <small class="retirement">
          "Retired by {retirement.manager} · "
          <RelativeTime at={retirement.retired_at} is_past={true}/>
        </small>
      }
    </div>
    if is_retired { <span class="badge">"Retired"</span> }
    <p class="scores">
      for quality in Quality.all {
        <span>"{quality.label} " <b>{rating.findings.scores.of_quality(quality)}</b></span>
      }
    </p>
  </li>
}

view ServiceRow(service: LoggedService) {
  <li>
    <span class="service-mark"><Icon name={icons.wrench}/></span>
    <div>
      <b>"Serviced by {service.technician}"</b>
      <small><RelativeTime at={service.serviced_at} is_past={true}/></small>
      if not service.note.is_blank() { <p class="note">{service.note}</p> }
    </div>
  </li>
}
