// The timeline's panel. After an answer, the moment can be moved to see what was known at any time.
import icons { Icon }
import ../rules/axis { days_of, working_day }
import ../rules/calendar { Stamp, clock_time, long_date }
import ../rules/drill { Attempt }
import ../rules/question { Question }
import ../wording/cases { state_at }
import ./day_strip { DayStrip }
import ./lanes { Lanes }

pub view TimeMachine(question: Question, attempt: Attempt?) {
  <section class="panel" aria-label="Timeline">
    if attempt is some(made) {
      <Explorer question={question} picks={[made.pick]}/>
    } else {
      <header>
        <h3>"Timeline"</h3>
        <small>"The decision is drawn once you answer."</small>
      </header>
      <Lanes question={question} moment={none} mistakes={[]}/>
      <ul class="legend">
        <li><span class="covered"></span>"Period covered"</li>
        <li><span class="waiting"></span>"Not yet published"</li>
        <li><span class="standing"></span>"A release, until it's revised"</li>
      </ul>
    }
  </section>
}

// Whichever of the picks are wrong are marked in the drawings.
pub view Explorer(question: Question, picks: [Int?]) {
  var day = question.decision.day
  var minute = question.decision.minute

  live moment = Stamp { day: @day, minute: @minute }
  live days = days_of(question.timeline)
  live mistakes = question.wrong_versions(picks)

  fn go_back() {
    @day = question.decision.day
    @minute = question.decision.minute
  }

  <header>
    <h3>"Timeline"</h3>
    if @moment == question.decision {
      <small>"Drag the handles to travel in time."</small>
    } else {
      <button class="link small" on.click={go_back()}>
        <Icon name={icons.undo_2}/>"Back to the decision"
      </button>
    }
  </header>
  <Lanes question={question} moment={@moment} mistakes={@mistakes}/>
  <input
    type="range"
    aria-label="Day"
    aria-valuetext={long_date(@day)}
    min={@days.start}
    max={@days.end}
    value={edit @day}
  />
  <DayStrip question={question} moment={@moment} mistakes={@mistakes}/>
  <input
    type="range"
    aria-label="Time of day"
    aria-valuetext={clock_time(@minute)}
    min={working_day.start}
    max={working_day.end}
    step="5"
    value={edit @minute}
  />
  <output>{state_at(question, @moment)}</output>
}
