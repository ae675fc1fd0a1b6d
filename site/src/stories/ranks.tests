// Ranks by a rise or a fall, once the revision has turned a row round.
import ./checking { cases, verdicts }

test "the steepest fall is broken once that row has risen" {
  expect verdicts("Ashby saw the steepest fall.", cases(100), cases(412))
    == ["steepest fall: Broken"]
}
