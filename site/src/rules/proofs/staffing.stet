// Lemmas about gathering each service's shifts into one plan.
part of staffing

proof fn services_stay_apart(shifts: [Shift], more: [Shift], service: Service) {
  require every shift in shifts { shift.service != service }
  require every shift in more { shift.service == service }
  claim shifts.filter(it => it.service == service) == []
  claim more.filter(it => it.service == service) == more
  claim every other: Service {
    other == service or more.filter(it => it.service == other) == []
  }
}

proof fn sorting_leaves_no_rush(unsorted: [Shift], sorted: [Shift], days: [Day]) {
  require is_permutation(unsorted, sorted)
  claim every service: Service {
    leaves_no_rush(peaks_staffed(unsorted, service), demand_on(days, service))
      == leaves_no_rush(peaks_staffed(sorted, service), demand_on(days, service))
  } by {
    peaks.order_is_ignored(
      peaks_staffed(unsorted, service),
      peaks_staffed(sorted, service),
      demand_on(days, service),
    )
  }
}
