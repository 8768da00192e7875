import widgets/tabs
import ./request_table { RequestTable }
import ./rival_table { RivalTable }
import ./school_table { SchoolTable }

table Sheet | label: Str {
  schools   | "School by school"
  requests  | "Every request"
  rivals    | "What if?"
}

pub view Results() {
  var sheet = Sheet.schools

  <section class="panel" aria-label="Results">
    <tabs.Tabs
      id="results"
      aria-label="Tables"
      items={Sheet.all}
      selected={@sheet}
      on.select={@sheet = value}
    >
      view label(choice) { {choice.label} }
    </tabs.Tabs>
    <tabs.Panel id="results" class="contents">
      match @sheet {
        :schools => <SchoolTable/>
        :requests => <RequestTable/>
        :rivals => <RivalTable/>
      }
    </tabs.Panel>
  </section>
}
