# Notes

## Rules that must always hold
1. During the freeze, nothing that a spectator receives depends on a hidden verdict. That includes first-to-solve notices, ranks and the numbers on notices. No last-hour verdict is public before the ceremony. A team learns no more than a spectator does about other teams. This covers what is sent, and not when it arrives.
2. A team always hears its own verdicts, even during the freeze, and even if it was offline when they came. Every new `SCORE` in its own feed is followed by exactly one `RANK`, which comes at no other time and in no other feed.
3. Teams are ranked by problems solved, and then by penalty time. Teams that are equal in both share a rank.
4. Each reveal releases one hidden result, from the lowest-ranked team that has any left. A result is one submission's verdict.
5. After the last reveal, the public standings equal the judges' standings exactly.
6. Only a judge can publish, or see the judges' view. That includes `NEXT`.
7. What a judge was told is saved, and what a subscriber has heard, is never lost or changed, even by a crash.
8. A command that got `OK`, or whose `OK` was lost, changes nothing when it's sent again, whatever has happened in between.
9. No submission ever changes the contest's phase.
10. A team finishes with the rank and medal in its `PLACE`, unless the judges change a verdict or the medals afterwards.
11. A run sends exactly the notices that the same reveals would send one at a time, and is saved whole or not at all. `REVEAL n TO rank` never releases a result of a team whose public rank is then `rank` or better.
12. Until the first reveal, no submission is refused just because `END` came first.
13. No crowd of spectators, whether it reads or not, holds up a judge or a team that has logged in.

## Other rules

### Requests
- A line may end with a carriage return before its line feed.
- A number may begin with zeros, and has to fit in a signed 64-bit integer, or it gets `ERR bad_arguments`. A submission's id is from 0 up, and its minute is from 0 up to one less than the contest's length.
- A team's name has 1 to 40 letters, digits, dots, hyphens or underscores, and case matters. A team has to be added before it can log in or be followed.
- A refused `FOLLOW` leaves the earlier subscription as it was.

### The contest
- Submissions may be published in any order. They count by minute, and within a minute the lower id came first.
- A team that's added late isn't announced with a rank. `STANDINGS` gives it.
- A cell leaves out the tries after its solution, and isn't shown if it has only compile errors.
- Nobody is called first to solve a problem while that audience sees an earlier submission to it as pending. So an earlier submission that's published late withdraws a first solve until it's judged, or revealed. A hidden rejudgment holds nothing back, so its reveal may take a first solve away.
- A team with nothing pending may still have a rejudgment to reveal. Only a submission's latest verdict is revealed, and a hidden rejudgment that was undone never is.

### An earlier version's data
- Its notices keep their numbers, and a score that was saved without a `RANK` never gets one.
- If it has no places, they come from its next reveal on, or if it's final, all at the next change to a verdict or the medals. A command that changes nothing, such as `MEDALS 0 0 0`, announces none.

### Connections
- The connection closes after a refused `LOGIN`, a malformed first line, or any line that's too long or doesn't begin with a command. It closes within moments, so a client that keeps sending may see a reset.
- A spectator who follows nothing is dropped after a minute of silence, and so is any client that reads nothing of what it's sent for a minute.
- The limits on open files and memory decide how many connections fit. A sixteenth of them are kept for the judges. Two are kept for each team that has a token, or one if two each would take over half of what's left. Spectators share the rest, up to three quarters of the whole, and a team's further connections count as theirs. The next gets `ERR server_full`. The server won't start if that leaves none for spectators.
- When the server is full, a newcomer may evict any client that hasn't sent its first line yet.
- An address on the server's machine or a private network may use every connection. A public one (for IPv6, a /48) has these limits, which come from the documentation of Stet's libraries and haven't been measured here:
  - Once three quarters of the connections are taken, an address that holds half of them gets no more. The last eighth is kept for addresses that hold fewer than eight. Both apply before `LOGIN`.
  - After 30 wrong tokens, it gets one more try every 2 seconds, and otherwise `ERR too_many_tries`. A token of 16 bytes or more is always checked.
- Spectators' requests and notices take turns, and so do teams', so a crowd of either delays its own kind, but not a login or a judge. A new notice doesn't wait behind other clients' requests or backlogs, and a team's own verdict doesn't wait behind other teams' subscriptions. But a connection that's already waiting for its turn hears nothing until it has had it.
- A spectator's `STANDINGS` may wait for memory, and gets `ERR server_full` if the wait is too long, or if the spectator closes its sending side meanwhile. While memory is short, a spectator may have just 2 seconds to read on.
- A judge or a team that's slow to read the standings keeps, in memory, the old version of each row that changes meanwhile.
