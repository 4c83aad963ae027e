// The brushed records, day by day.
import ../brush
import ../explore
import ../words
import ./day_table { DayTable }
import ./year_strips { YearStrips }

pub view Seasons() {
  <section id="years">
    <hgroup>
      <h2>"Season by season"</h2>
      <p>
        "Ramadan comes about eleven days earlier each year, so the years are lined up by Islamic date. "
        "This shows {words.services(explore.chosen)} "
        if brush.settled_span is some(span) {
          "at " <b>{words.span(span)}</b>
        } else {
          "through the whole day"
        }
        ", for {words.floors_and_days(explore.chosen)}."
      </p>
    </hgroup>
    <YearStrips/>
    <DayTable/>
  </section>
}
