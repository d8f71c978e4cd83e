// What's true of every contest that the server saves. Nothing here runs. `Contest.rules` has the
// proof that each change keeps it true.
part of contest

pub spec fn Contest.is_valid(self) -> Bool {
  @has_a_sheet_per_team()
    and @has_same_submissions()
    and @knows_owners()
    and @hides_last_hour()
    and @hides_nothing_outside_freeze()
}

pub proof fn new_contest_is_valid() {
  claim Contest().is_valid() and Contest().has_no_gaps_in_feeds()
}

// All that `Contest.rules` needs to know of a change. The parts of `is_valid` are listed one by
// one, since together they're too much to prove at once.
spec fn Contest.has_kept_the_rules_since(self, before: Contest) -> Bool {
  (@has_a_sheet_per_team() or not before.is_valid())
    and (@has_same_submissions() or not before.is_valid())
    and (@knows_owners() or not before.is_valid())
    and @judges.feed.has_kept(before.judges.feed)
    and @public.feed.has_kept(before.public.feed)
    and (@phase is not :frozen or @public.keeps_verdicts_of(before.public))
    and @team_feeds.has_kept(before.team_feeds)
    and (@hides_last_hour() or not before.is_valid())
    and (@hides_nothing_outside_freeze() or not before.is_valid())
    and (@has_no_gaps_in_feeds() or not before.has_no_gaps_in_feeds())
}

pub spec fn Contest.owner_of(self, id: SubmissionId) -> TeamId? { @owners.row(id) }

// Until the contest has a length, any minute may turn out to be in its last hour.
pub spec fn Contest.is_in_last_hour(self, minute: Int) -> Bool {
  @format is not some(format) or minute + 60 >= format.minutes
}

spec fn Contest.has_a_sheet_per_team(self) -> Bool {
  @judges.has_sheets_for(@roster.size()) and @public.has_sheets_for(@roster.size())
}

// The boards differ only in their verdicts.
spec fn Contest.has_same_submissions(self) -> Bool {
  every team: TeamId {
    if @public.sheet_if_any(team) is some(public) and @judges.sheet_if_any(team) is some(judges) {
      public.submissions.size == judges.submissions.size and every at, shown in public.submissions {
        judges.submissions[at] == Submission { ..shown, verdict: judges.submissions[at].verdict }
      }
    }
  }
}

// Each submission is filed under its team, and no two have the same id.
spec fn Contest.knows_owners(self) -> Bool {
  every team: TeamId {
    if @judges.sheet_if_any(team) is some(sheet) {
      every at, each in sheet.submissions {
        @owner_of(each.id) == team
          and every earlier in 0..at { sheet.submissions[earlier].id != each.id }
      }
    }
  }
}

// A contest that has a submission from the last hour isn't open. Until END, the public board has no
// verdict on one, and the public feed has never told of one.
spec fn Contest.hides_last_hour(self) -> Bool {
  if @phase is :ceremony | :final { return true }
  on_board = every team: TeamId {
    if @public.sheet_if_any(team) is some(sheet) {
      every each in sheet.submissions {
        if @is_in_last_hour(each.minute) {
          @format is not none and @phase is :frozen and each.verdict is none
        }
      }
    }
  }

  in_feed = every number: Int {
    if @public.feed.get(number) is some(:judged(_, submission, _)) {
      not @is_in_last_hour(submission.minute)
    }
  }

  on_board and in_feed
}

// The boards have the same sheets before the freeze, and for good once the ceremony is over.
spec fn Contest.hides_nothing_outside_freeze(self) -> Bool {
  @phase is :frozen | :ceremony
    or every team: TeamId { @public.sheet_if_any(team) == @judges.sheet_if_any(team) }
}

// A reader stops at the first number that has no notice, so it would never get past a gap.
pub spec fn Contest.has_no_gaps_in_feeds(self) -> Bool {
  @judges.feed.has_no_gaps() and @public.feed.has_no_gaps() and @team_feeds.has_no_gaps()
}
