// What a timetable means, worked out from the study and the list of reconnections alone. Claims
// compare the substation's running records with this, so none of its code may be used here.
import ./study { Feeder, Study }

// A feeder, by its place in the study, that went off and was brought back.
pub data Reconnection { feeder: Size, off_at: Size, on_at: Size }

// A breaker that's closed at `closed_at` is closed in `minute` too, as no cut comes between.
pub spec fn lasts(feeder: Feeder, closed_at: Size, minute: Size) -> Bool {
  closed_at <= minute and every at in closed_at..=minute { not feeder.is_scheduled_off(at) }
}

// How many of a feeder's closings last until `minute`. Each breaker is closed at the start.
pub spec fn closings(study: Study, timetable: [Reconnection], feeder: Size, minute: Size) -> Int {
  if feeder >= study.feeders.size { return 0 }
  (if lasts(study.feeders[feeder], 0, minute) { 1 } else { 0 })
    + timetable.count(it => it.feeder == feeder and lasts(study.feeders[feeder], it.on_at, minute))
}

pub spec fn is_on(study: Study, timetable: [Reconnection], feeder: Size, minute: Size) -> Bool {
  closings(study, timetable, feeder, minute) > 0
}

// How many of the minutes before `end` a feeder is off for, outside its scheduled outages.
pub spec fn extra_outage(study: Study, timetable: [Reconnection], feeder: Size, end: Size) -> Int {
  if feeder >= study.feeders.size { return 0 }
  range_list(0, end).count(minute => {
    not (is_on(study, timetable, feeder, minute) or study.feeders[feeder].is_scheduled_off(minute))
  })
}
