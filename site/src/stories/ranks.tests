// Ranks by a rise or a fall, once the revision has turned a row round.
import ../testing/checking { verdicts }
import ../testing/samples { cases }

test "the steepest fall is broken once that row has risen" {
  expect verdicts("Ashby saw the steepest fall.", cases(ashby: 100), cases())
    == ["steepest fall: Broken"]
}
