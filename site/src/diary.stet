// Her rounds, which are saved in the browser, and the sample that stands in until she has some.
import storage
import time { Date }
import ./rules/round { Length, Round, blank_round, in_order }
import ./rules/sample

// Each round is a record of its own, so two tabs can work on different rounds at once.
live saved = storage.records<Round>("rounds")

// The sample can be changed like any diary, but is never saved.
var samples = Map.of(sample.sample_season(), round => (round.id, round))
var is_sample_chosen = false

pub live is_loading = @saved.is_loading
pub live own_rounds = in_order(@saved.all.values())
pub live is_sample = @is_sample_chosen or @saved.all.is_empty()

// The rounds that the page is showing, oldest first.
pub live rounds = if @is_sample { in_order(@samples.values()) } else { @own_rounds }

pub fn show_sample(is_shown: Bool) { @is_sample_chosen = is_shown }

// A new round is always her own, even while the sample is showing. Returns its id.
pub fn start_round(course: Str, date: Date, length: Length) -> Text {
  id = "{Clock.now().ms()}-{Random.below(1_000_000)}"
  @saved.set(id, blank_round(id, course, date, length))
  @is_sample_chosen = false
  id
}
