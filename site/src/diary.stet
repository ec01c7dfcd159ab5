// The rounds that the page is showing.
import ./rules/sample

pub live rounds = sample.sample_season()
