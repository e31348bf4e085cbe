// Shows that the times of a run's stages add up to enough.
part of course

// The leg's stage is a drive that keeps to the rules, so it doesn't beat the train.
proof fn leg_takes_long_enough(course: Course, journey: Journey, leg: Leg) {
  require journey.is_never_beaten(course.line, course.train_length, course.driving)
  require leg.keeps_to_speeds(course.line, course.train_length), leg.speed <= max_kmh
  require every station in course.driving.all_calls() {
    station.position <= leg.from or station.position >= leg.to
  }

  require leg.to.units < journey.departures.size

  claim journey.runs_within_nanoseconds(leg.from.units, leg.to.units, course.leg_nanoseconds(leg))

  stage = course.stage(leg)
  drive = stage.drive(leg.from.units, course.driving.dwell_at(leg.to).units)
  prove drive.keeps_to_speeds(course.line, course.train_length, course.driving.rates)
  prove drive.makes_calls(course.driving)
  prove drive.moves_within(course.driving.rates, stage.nanoseconds(course.driving.rates))
  rival = Timed { drive, nanoseconds: course.leg_nanoseconds(leg) }
  prove rival.is_allowed(course.line, course.train_length, course.driving)
}

proof fn legs_take_long_enough(course: Course, journey: Journey, run: [Leg]) {
  require journey.is_never_beaten(course.line, course.train_length, course.driving)
  require course.is_run(run), run.size > 0, run[run.size - 1].to.units < journey.departures.size

  spec last = run[run.size - 1]
  claim journey.runs_within_nanoseconds(
    run[0].from.units,
    last.to.units,
    run.sum(leg => course.leg_nanoseconds(leg)),
  )

  if run.size > 1 { legs_take_long_enough(course, journey, run[..run.size - 1]) }
  leg_takes_long_enough(course, journey, last)
}
