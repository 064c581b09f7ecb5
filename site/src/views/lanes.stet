// A timeline drawn with a lane for each period. Each version steps down from the one it replaces.
import icons { Icon }
import ../rules/axis { Axis, days_of, month_starts }
import ../rules/calendar { Stamp, month_name }
import ../rules/metrics { short_period_name }
import ../rules/question { Question }
import ../rules/timeline { Stage, Version }
import ../wording/picks { show_pick }

// Until there's a `moment`, the drawing doesn't say where the decision falls.
pub view Lanes(question: Question, moment: Stamp?, mistakes: [Version]) {
  live days = days_of(question.timeline)

  <div class="lanes" role="img" aria-label="The records, drawn in the order of time">
    for day in month_starts(@days) {
      <span class="month" style.left="{@days.percent(day)}%"><span>{month_name(day)}</span></span>
    }
    if moment is some(now) {
      <div class="future" style.left="{@days.percent(now.day)}%"><span>"The future"</span></div>
      if now.day != question.decision.day {
        <div class="decided" style.left="{@days.percent(question.decision.day)}%"></div>
      }
    }
    for index, period in question.timeline.periods key index {
      <div class="lane" class.asked={index == question.asked}>
        <span
          class="period"
          style.left="{@days.percent(period.first_day)}%"
          style.width="{@days.width(period.first_day, period.last_day + 1)}%"
        >
          {short_period_name(period)}
        </span>
        <span
          class="wait"
          style.left="{@days.percent(period.last_day + 1)}%"
          style.width="{@days.width(period.last_day + 1, period.first.day)}%"
        ></span>
        for stage in Stage.all {
          version = Version { period: index, stage }
          <Step
            question={question}
            days={@days}
            version={version}
            moment={moment}
            is_mistake={mistakes.has(version)}
          />
        }
      </div>
    }
  </div>
}

view Step(question: Question, days: Axis, version: Version, moment: Stamp?, is_mistake: Bool) {
  period = question.timeline.periods[version.period]
  released = period.released(version.stage)
  replaced_on = match version.stage {
    :first => period.revised.day
    :revised => period.final.day
    :final => days.end
  }

  <span
    class="step {version.stage.name}"
    style.left="{days.percent(released.day)}%"
    style.width="{days.width(released.day, replaced_on)}%"
  >
    <span
      class="flag"
      class.known={moment is some(now) and question.known_at(now) == version}
      class.unreleased={moment is some(now) and not released.is_before(now)}
      class.picked={is_mistake}
    >
      if is_mistake { <Icon name={icons.x} class="cross"/> }
      {show_pick(question, question.timeline.value(version))}
    </span>
  </span>
}
