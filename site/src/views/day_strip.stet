// One day of the requested period's lane, enlarged so that a few minutes can be seen.
import icons { Icon }
import ../rules/axis { working_day }
import ../rules/calendar { Stamp, clock_time, long_date, market_close, market_open }
import ../rules/question { Question }
import ../rules/timeline { Stage, Version }
import ../wording/picks { show_pick }

pub view DayStrip(question: Question, moment: Stamp, mistakes: [Version]) {
  <p class="eyebrow">"{long_date(moment.day)}, exchange time"</p>
  <div class="day">
    <span
      class="session"
      style.left="{working_day.percent(market_open)}%"
      style.width="{working_day.width(market_open, market_close)}%"
    >
      <span>"{clock_time(market_open)} open"</span>
      <span>"close {clock_time(market_close)}"</span>
    </span>
    <div class="future" style.left="{working_day.percent(moment.minute)}%"></div>
    for stage in Stage.all {
      version = Version { period: question.asked, stage }
      released = question.timeline.released(version)
      if released.day == moment.day {
        <span
          class="release"
          class.known={released.is_before(moment)}
          class.picked={mistakes.has(version)}
          class.late={released.minute > market_close + 60}
          style.left="{working_day.percent(released.minute)}%"
        >
          <span>
            if mistakes.has(version) { <Icon name={icons.x} class="cross"/> }
            "{show_pick(question, question.timeline.value(version))} {clock_time(released.minute)}"
          </span>
        </span>
      }
    }
  </div>
}
