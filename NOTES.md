# Notes

## Open questions
- **Is a verdict on an early submission hidden, if it's published during the freeze?** The spec says that the scoreboard freezes, so here it is, whether it's a late verdict or a rejudgment. The ICPC shows those at once. Hiding them can't spoil the ending, but a team with nothing pending may still have a result to reveal.
- **Who keeps the time?** The spec gives the broker no clock, so here the judges do. The freeze begins with the first submission from the last hour, or when a judge says so, whichever comes first.
- **Is a "result" one submission's verdict, or a team's whole problem?** Here it's one verdict.
- **How are ties broken?** The spec ranks only by problems solved and penalty time, so teams that are equal in both share a rank.

## Rules that must always hold
1. During the freeze, nothing that a spectator receives depends on a hidden verdict. That includes first-to-solve notices, ranks and the numbers on notices. A team learns no more than a spectator does about other teams.
2. A team always hears its own verdicts, even during the freeze, and even if it was offline when they came.
3. Teams are ranked by problems solved, and then by penalty time.
4. Each reveal releases one hidden result, from the lowest-ranked team that has any left.
5. After the last reveal, the public standings equal the judges' standings exactly.
6. Only a judge can publish, or see the judges' view.
7. What a judge was told is saved, and what a subscriber has heard, is never lost or changed, even by a crash.
