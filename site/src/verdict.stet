// The box that says whether people are warm, under a form or on a morning's page.
import icons { Icon }
import ../../share/people { People }
import ../../share/problems
import ../../share/water { Chill }

pub view Verdict(is_good: Bool, children: view()) {
  <div class="verdict" class.good={is_good} role="status">
    <Icon name={if is_good { icons.circle_check } else { icons.snowflake }}/>
    <div class="stack">children()</div>
  </div>
}

// Says who is short as things stand. `advice` follows that, if there is any.
pub view Warnings(chills: List<Chill>, people: People, advice: Str? = none) {
  if chills.is_empty() { return }

  <Verdict is_good={false}>
    for i, chill in chills key i { <p>{problems.describe_cold(chill, people)}</p> }
    if advice is some(words) { <p>{words}</p> }
  </Verdict>
}
