# Notes

## Rules that must always hold
1. During the freeze, nothing that a spectator receives depends on a hidden verdict. That includes first-to-solve notices, ranks and the numbers on notices. No last-hour verdict is public before the ceremony. A team learns no more than a spectator does about other teams. This covers what is sent, and not when it arrives.
2. A team always hears its own verdicts, even during the freeze, and even if it was offline when they came.
3. Teams are ranked by problems solved, and then by penalty time. Teams that are equal in both share a rank.
4. Each reveal releases one hidden result, from the lowest-ranked team that has any left. A result is one submission's verdict.
5. After the last reveal, the public standings equal the judges' standings exactly.
6. Only a judge can publish, or see the judges' view. That includes `NEXT`.
7. What a judge was told is saved, and what a subscriber has heard, is never lost or changed, even by a crash.
8. A command that got `OK`, or whose `OK` was lost, changes nothing when it's sent again, whatever has happened in between.
9. No submission ever changes the contest's phase.
10. A team finishes with the rank and medal in its `PLACE`, unless the judges change a verdict or the medals afterwards.
11. A run sends exactly the notices that the same reveals would send one at a time. It's saved whole or not at all.
12. Every new `SCORE` in a team's own feed is followed by exactly one `RANK`, and a `RANK` comes at no other time. The public's and the judges' feeds are exactly as they would be without it.
13. Until the first reveal, no submission is refused just because `END` came first.
14. `REVEAL n TO rank` never releases a result of a team whose public rank is then `rank` or better.
15. No crowd of spectators, whether it reads or not, holds up a judge or a team that has logged in.

## Other rules
- Submissions may be published in any order. They count by minute, and within a minute the lower id came first.
- A number in a request has to fit in a signed 64-bit integer, or it gets `ERR bad_arguments`.
- A submission's id is a whole number from 0 up. Its minute is from 0 up to one less than the contest's length.
- A team's name has 1 to 40 letters, digits, dots, hyphens or underscores, and case matters. A team has to be added before it can log in or be followed.
- A `RANK` is one more than the number of other teams whose public score is better than the team's new, true score, so it never counts another team's hidden verdict. It's saved with the verdict, and no reveal corrects it. Scores that were saved before `RANK` existed have none.
- A team that's added late isn't announced with a rank. `STANDINGS` gives it.
- Teams that share a rank are listed in the order that they were added, and the one that's listed last is revealed first.
- A cell leaves out the tries after its solution, and isn't shown if it has only compile errors.
- Nobody is called first to solve a problem while an earlier submission to it shows as pending on that board. So an earlier submission that's published late withdraws a first solve until it's judged, or revealed. A hidden rejudgment holds nothing back, so its reveal may take a first solve away.
- The broker has no clock, so the judges keep the time. A freeze and `END` can't be undone. No team can be added after `END`, and no submission after the first reveal, even one that released nothing. A refused reveal doesn't count.
- Every verdict or rejudgment that's published during the freeze is hidden, even one on an early submission. So a team with nothing pending may still have a result to reveal.
- A reveal is refused while any submission has no verdict.
- A team's results are revealed problem by problem, earliest first. Only the latest verdict is revealed, and a hidden rejudgment that was undone never is.
- A rejudgment during the ceremony is hidden until its turn. One after the ceremony is public at once.
- If nothing is hidden, it still takes one `REVEAL` to make the standings final.
- If two judges send different rejudgments with the same number, the first to change the verdict wins. So does the first to change the medals.
- A verdict or the medals may change during the ceremony, but the places that they make wrong stand until a later reveal finds those teams settled.
- Data that was final before places existed gets them all at the next change to a verdict or the medals. A command that changes nothing, such as `MEDALS 0 0 0`, announces none.
- The connection closes after a refused `LOGIN`, a malformed first line, or any line that's too long or doesn't begin with a command. It closes within moments, so a client that keeps sending may see a reset.
- The limits on open files and memory decide how many connections fit. A sixteenth of them are kept for the judges. Two are kept for each team that has a token, or one if two each would take over half of what's left. Spectators share the rest, up to three quarters of the whole, and a team's further connections count as theirs. The next gets `ERR server_full`. The server won't start if that leaves none for spectators.
- When the server is full, a newcomer may evict a client that hasn't sent its first line yet.
- A spectator who follows nothing is dropped after a minute of silence, and so is any client that reads nothing of what it's sent for a minute.
- Spectators' requests and notices take turns, and so do teams'. So a crowd of either delays its own kind, but not a login or a judge. Listeners may fall behind the judges, and then catch up.
- Only a spectator's `STANDINGS` ever waits for memory. It gets `ERR server_full` if the wait is too long, or if it closes its sending side meanwhile. While memory is short, a spectator may have just 2 seconds to read on.
- A new notice doesn't wait behind other clients' requests or backlogs, and a team's own verdict doesn't wait behind other teams' subscriptions. But a connection that's already waiting for its turn hears nothing until it has had it.
