// Says whether a part of her game has changed.
import icons { Icon }
import ../rules/spell { Verdict }

// `too_few` is what to say when there's too little to go by.
pub view VerdictBadge(verdict: Verdict, too_few: Str) {
  match verdict {
    :improving => <span class="badge end success"><Icon name={icons.trending_up}/>"Improving"</span>
    :slipping => <span class="badge end danger"><Icon name={icons.trending_down}/>"Slipping"</span>
    :steady => <span class="badge end">"No clear change"</span>
    :too_few => <span class="badge end">{too_few}</span>
  }
}
