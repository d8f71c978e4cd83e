// The commands that set the contest up, take its submissions, freeze it and end it.
part of contest

const frozen_minutes = 60

fn Contest.start(edit self, format: Format) {
  if @format == format { return }
  if @format is not none { fail Refusal.already_started }
  @format = format
  @announce(:started(format))
}

fn Contest.add_team(edit self, name: Name) {
  if @roster.find(name) is not none { return }
  if @phase.has_ended { fail Refusal.after_the_end }
  team = @roster.add(name)
  @judges.add_team(team)
  @public.add_team(team)
}

// One judge may send END while another is still publishing, so it's the first reveal that closes
// the contest.
fn Contest.takes_submissions(self) -> Bool {
  match @phase {
    :open | :frozen => true
    :ceremony => @reveal_count == 0
    :final => false
  }
}

fn Contest.submit(edit self, name: Name, submission: Submission) {
  format = @format else fail Refusal.not_started
  team = @roster.find(name) else fail Refusal.no_such_team
  if submission.problem >= format.problems { fail Refusal.no_such_problem }
  if submission.minute >= format.minutes { fail Refusal.after_the_end }

  if @owners.get(submission.id) is some(owner) {
    earlier = @public.sheet(owner).submission(submission.id)
    if owner == team and Submission { ..earlier, verdict: none } == submission { return }
    fail Refusal.id_taken
  }

  if not @takes_submissions() { fail Refusal.after_the_end }
  if @public.sheet(team).is_full() { fail Refusal.too_many_submissions }
  is_in_last_hour = submission.minute >= format.minutes - frozen_minutes
  if is_in_last_hour and @phase is :open { fail Refusal.not_frozen }

  @owners.insert(submission.id, team)
  @public.add_submission(team, submission)
  @judges.add_submission(team, submission)
}

fn Contest.freeze(edit self) {
  if @format is none { fail Refusal.not_started }
  if @phase is :open { @enter(:frozen) }
}

fn Contest.end(edit self) {
  if @format is none { fail Refusal.not_started }
  if not @phase.has_ended { @enter(:ceremony) }
}
