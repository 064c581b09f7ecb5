import icons { Icon }
import site
import widgets/dialog
import widgets/tabs
import ./rules/drill { Drill }
import ./session
import ./views/audit_screen { AuditScreen }
import ./views/drill_screen { DrillScreen }
import ./views/habits_screen { HabitsScreen }
import ./views/lab_screen { LabScreen }

const config = site.Config { base: "./" }

// Progress is only erased after a yes, and there's no other way to save than these six.
claim before session.start_over() { dialog.confirm returned true }

claim never uses Storage.set except [
  session.answer,
  session.advance,
  session.start_over,
  session.deal_audit,
  session.choose_in_audit,
  session.hand_in_audit,
]

// Nor is a new drill made without a yes, other than the one that stands in until there's a save.
claim before Drill.new(seed) { seed == session.first_seed or dialog.confirm returned true }

table Screen | label: Str {
  drill      | "Drill"
  habits     | "Your habits"
  lab        | "Why it matters"
  audit      | "Audit"
}

var screen = Screen.drill

view Page() {
  <div class="page" on.keydown={if @screen == :drill { drill_screen.press(event) }}>
    <header class="masthead">
      <h1><Icon name={icons.history}/>"What Was Known Then"</h1>
      <tabs.Tabs
        id="screens"
        aria-label="Screens"
        items={Screen.all}
        selected={@screen}
        on.select={@screen = value}
      >
        view label(tab) { "{tab.label}" }
      </tabs.Tabs>
    </header>
    <main>
      if session.is_unreadable {
        <p class="alert warning" role="alert">
          "Your saved progress couldn't be read, so this is a new drill."
        </p>
      }
      <tabs.Panel id="screens">
        match @screen {
          :audit => <AuditScreen on.drill={@screen = :drill}/>
          :drill => <DrillScreen/>
          :habits => <HabitsScreen on.drill={@screen = :drill}/>
          :lab => <LabScreen/>
        }
      </tabs.Panel>
    </main>
    <dialog.ConfirmDialog/>
  </div>
}
