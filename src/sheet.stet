// One team's submissions and score, as one audience knows them.
import server/store
import ./scoring { Score, Submission, Submissions }
import ./terms { SubmissionId, Verdict, max_submissions_per_team }

// The submissions are in the order that they were published.
pub type Sheet { pub readonly submissions: Submissions, pub readonly score: Score }
  // The saved score is never out of date.
  claim @score == scoring.score(@submissions)

pub Sheet is store.Row

pub fn Sheet.new(take submissions: Submissions = []) -> Sheet {
  score = scoring.score(submissions)
  Sheet { submissions, score }
}

fn Sheet.position_of(self, id: SubmissionId) -> Size {
  @submissions.find_where(each => each.id == id) else panic("the id is on its owner's sheet")
}

pub fn Sheet.submission(self, id: SubmissionId) -> Submission { @submissions[@position_of(id)] }

pub fn Sheet.has_pending(self) -> Bool { @submissions.any(each => each.verdict is none) }

pub fn Sheet.is_full(self) -> Bool { @submissions.size == max_submissions_per_team }

pub fn Sheet.with_submission(self, submission: Submission) -> Sheet {
  require not @is_full()

  Sheet(@submissions + [submission])
}

pub fn Sheet.with_verdict(self, id: SubmissionId, verdict: Verdict) -> Sheet {
  var submissions = copy @submissions
  submissions[@position_of(id)].verdict = verdict
  Sheet(submissions)
}
