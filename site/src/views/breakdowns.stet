// The brushed records by service, floor, weekday and season. Each bar is also a filter. A group
// obeys the other groups' filters but not its own, so its bars can still be compared.
import ../brush
import ../explore
import ../rules/calendar { Season, Weekday }
import ../rules/filter { Filter }
import ../rules/hotel { Service }
import ../rules/rates { Rate, all_floors }
import ../words

// `name` is what a screen reader calls it, and `label` is what there's room to show.
data Bar { key name: Text, label: Text, rate: Rate, is_chosen: Bool, service: Service? = none }

fn measure(narrowed: Filter) -> Rate { rates.measure(brush.days, narrowed) }

live service_bars = Service.all.map(service => Bar {
  name: service.label,
  label: service.label,
  rate: measure(Filter { ..explore.chosen, services: [service] }),
  is_chosen: explore.chosen.services.has(service),
  service,
})

live floor_bars = all_floors.map(floor => Bar {
  name: "Floor {floor}",
  label: "{floor}",
  rate: measure(Filter { ..explore.chosen, floors: [floor] }),
  is_chosen: explore.chosen.floors.has(floor),
})

live weekday_bars = Weekday.all.map(weekday => Bar {
  name: weekday.label,
  label: weekday.label.first_bytes(3),
  rate: measure(Filter { ..explore.chosen, weekdays: [weekday] }),
  is_chosen: explore.chosen.weekdays.has(weekday),
})

live season_bars = Season.all.map(season => Bar {
  name: season.label,
  label: season.label,
  rate: measure(Filter { ..explore.chosen, seasons: [season] }),
  is_chosen: explore.chosen.seasons.has(season),
})

pub view Breakdowns() {
  <Bars
    title="Services"
    id="services"
    bars={@service_bars}
    on.pick={explore.toggle_service(Service.all[value])}
  />
  <Bars
    title="Floors"
    id="floors"
    is_upright={true}
    bars={@floor_bars}
    on.pick={explore.toggle_floor(all_floors[value])}
  />
  <Bars
    title="Weekdays"
    id="weekdays"
    is_upright={true}
    bars={@weekday_bars}
    on.pick={explore.toggle_weekday(Weekday.all[value])}
  />
  <Bars
    title="Seasons"
    id="seasons"
    bars={@season_bars}
    on.pick={explore.toggle_season(Season.all[value])}
  />
  <p class="hint">
    if explore.chosen == (Filter {}) {
      "Bars are per 100 guests. Click one to filter."
    } else {
      <button class="link" on.click={explore.clear_filters()}>"Clear the filters"</button>
    }
  </p>
}

view Bars(title: Str, id: Literal, bars: [Bar], is_upright: Bool = false, on.pick: Int) {
  live longest = bars.filter_map(bar => bar.rate.per_hundred_guests()).max() else 0.0

  <div id={id} role="group" aria-label={title}>
    <h3>{title}</h3>
    <div
      class={if is_upright { "upright" } else { "flat" }}
      class.choosing={bars.any(bar => bar.is_chosen)}
    >
      for i, bar in bars {
        <button
          class="plain bar {bar.service?.name else "any"}"
          aria-label={bar.name}
          aria-describedby="{id}-rate-{i}"
          aria-pressed={bar.is_chosen}
          on.click={on.pick(i)}
        >
          <span class="label">{bar.label}</span>
          <span class="track" style.--size="{bar.rate.percent_of(@longest)}%"></span>
          <span class="rate" id="{id}-rate-{i}">{words.rate(bar.rate)}</span>
        </button>
      }
    </div>
  </div>
}
