// Makes up a judge's commands for ann and bo, of which some will be refused.
import random

// Most commands come in about this order, so that many contests get to their last reveal.
const likely_verbs = """
  SUBMIT SUBMIT VERDICT SUBMIT REJUDGE SUBMIT VERDICT FREEZE
  VERDICT REJUDGE END VERDICT REVEAL VERDICT REVEAL REJUDGE
  """

fn random_code(edit rng: random.Rng) -> Text { ["AC", "AC", "WA", "CE"][rng.below(4)] }

pub fn random_command(edit rng: random.Rng, turn: Int, next_reveal: Int) -> Text {
  verbs = likely_verbs.words().list()
  if rng.below(12) == 0 {
    return "MEDALS {rng.below(2)} {rng.below(2)} 0 {1 + rng.below(3)}"
  }

  verb = verbs[if rng.below(12) == 0 { rng.below(verbs.size) } else { turn / 4 + rng.below(5) }]
  id = rng.below(4)
  match verb {
    "SUBMIT" =>
      "SUBMIT {id} {["ann", "bo"][id % 2]} {["A", "B"][rng.below(2)]} {20 * rng.below(turn + 1)}"
    "VERDICT" => "VERDICT {id} {random_code(edit rng)}"
    "REJUDGE" => "REJUDGE {id} {random_code(edit rng)} {[1, 1, 2, 2, 3][rng.below(5)]}"
    "REVEAL" => {
      extent = ["", "", " CELL", " TO 0", " TO 1"][rng.below(5)]
      "REVEAL {next_reveal + [0, 0, 0, 1][rng.below(4)]}{extent}"
    }
    else => verb
  }
}
