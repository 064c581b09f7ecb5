// Says that an analyst is an auditor, or what's left.
import icons { Icon }
import ../rules/drill { Drill }
import ../wording/progress { auditor_standing }

pub view AuditorStanding(drill: Drill) {
  <p class="auditor" class.earned={drill.is_auditor()}>
    <Icon name={icons.award}/>
    <span>{auditor_standing(drill)}</span>
  </p>
}
