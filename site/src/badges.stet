// How a credential's state is shown, wherever it's listed.
import icons { Icon }
import ../../src/credentials { Standing, Status }
import ../../src/rows { Impact }
import ./words

pub view ImpactBadge(impact: Impact) {
  <span class="impact impact-{impact.name}" title="{words.impact(impact)} impact">
    <span class="bars" aria-hidden="true"><i></i><i></i><i></i></span>
    {words.impact(impact)}
  </span>
}

pub view StatusBadge(status: Status) {
  match status {
    :exposed => <span class="badge danger"><Icon name={icons.shield_alert}/>"Exposed"</span>
    :at_risk => <span class="badge warning"><Icon name={icons.triangle_alert}/>"At risk"</span>
    :in_use => <span class="muted">"In use"</span>
    :retired => <span class="badge">"Retired"</span>
  }
}

pub view StandingBadge(standing: Standing) {
  match standing {
    :keeper => <span class="badge primary">"Keeper"</span>
    :up_to_date => <span class="badge success">"Up to date"</span>
    :out_of_date => <span class="badge warning">"Out of date"</span>
    :requested => <span class="badge">"Requested"</span>
    :declined => <span class="badge">"Declined"</span>
    :access_ended => <span class="muted">"Access ended"</span>
    :no_access => <span class="muted">"No access"</span>
  }
}
