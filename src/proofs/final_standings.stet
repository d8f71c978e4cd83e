// The proofs that the final standings are the judges'. Nothing here runs.
import ../contest { Command, Contest }
import ../reader { Reader }
import ../standings { Standings }

fn agree_on_batch(one: Standings, other: Standings, number: Size) -> Bool {
  one.batch_count() == other.batch_count()
    and (number >= one.batch_count() or one.batch(number) == other.batch(number))
}

// Whichever command ends the ceremony, the two standings are then the same, byte for byte.
pub fn final_standings_agree(edit contest: Contest, command: Command, number: Size) -> Bool
    fails nothing {
  claim result

  if contest.phase is :final { return true }
  contest.apply(command) catch _ { return true }
  if contest.phase is not :final { return true }
  prove contest.public.has_equal_sheets(contest.judges)
  prove contest.public.score_list() == contest.judges.score_list()

  shown = Standings("", contest.public, contest.roster)
  agree_on_batch(shown, Standings("", contest.judges, contest.roster), number)
}

// From then on, whatever is rejudged, every client that asks is sent the judges' rows.
pub fn final_standings_stay_equal(contest: Contest, reader: Reader, number: Size) -> Bool
    fails nothing {
  proved require contest.is_valid(), contest.phase is :final
  claim result

  latest = if reader.viewer is :judge {
    contest.judges.feed.size()
  } else {
    contest.public.feed.size()
  }

  real = Standings("OK {contest.roster.size()} final {latest}\n", contest.judges, contest.roster)
  prove contest.public.score_list() == contest.judges.score_list()
  agree_on_batch(reader.standings(contest), real, number)
}
