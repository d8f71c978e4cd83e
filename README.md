# Frozen Contest Feed

A broker for one programming contest, which speaks lines of text over TCP. Judges publish submissions and verdicts. Judges, each team and the public get their own feeds of notices. The public scoreboard freezes for the last hour, and the ceremony then reveals the hidden results from the bottom up, and announces each team's place and medal. Everything is saved, so a restart loses nothing.

## Running it

    stet build
    export JUDGE_TOKENS=jo:change-this-judge-token TEAM_TOKENS=ann:change-this-team-token
    tmp/main --listen 127.0.0.1:9000 --data data

Both variables hold `name:token` pairs, with commas between them. Make real tokens at random, with no spaces, which `LOGIN` can't carry. There's no TLS, so use a network that you trust, or a tunnel. Each contest needs its own data folder. The server won't start unless it has a connection for every team. For 1,000 teams and as many spectators, allow it 4,096 open files and 1 GB of memory, as in `STET_MEMORY=1G`. A very busy contest needs more, as Memory says below.

Now play a short contest as a judge, from another terminal, in bash:

    exec 3<>/dev/tcp/127.0.0.1/9000
    printf '%s\n' 'LOGIN judge change-this-judge-token' 'CONTEST 300 2' 'TEAM ann' 'TEAM bo' \
      'SUBMIT 1 ann A 100' 'VERDICT 1 AC' 'SUBMIT 2 bo A 250' FREEZE 'SUBMIT 2 bo A 250' \
      'SUBMIT 3 bo B 290' 'SUBMIT 4 bo B 295' 'VERDICT 2 AC' 'VERDICT 3 WA' 'VERDICT 4 AC' END >&3
    head -n 15 <&3

Each line gets `OK`, except the first `SUBMIT 2`. That's from the last hour and comes before `FREEZE`, so it gets `ERR not_frozen`.

Host the ceremony, with a gold medal and a silver. Look ahead, reveal one result, and then reveal a whole cell:

    printf '%s\n' 'MEDALS 1 1 0' NEXT 'REVEAL 1' NEXT 'REVEAL 2 CELL' >&3
    head -n 5 <&3

    OK
    OK 1 bo 2 A 3
    OK
    OK 2 bo 2 B 2
    OK 3

In a larger contest with twelve medals, `REVEAL 1 TO 12` would hurry through the lower ranks, and stop before them.

Then replay it as a spectator who follows the ranks and bo:

    exec 4<>/dev/tcp/127.0.0.1/9000
    echo 'FOLLOW 0 ranks team:bo' >&4
    timeout 1 cat <&4

    OK 0
    public 1 CONTEST 300 2
    public 3 TEAM bo
    public 7 RANKS bo:1>2
    public 9 PHASE frozen
    public 10 SUBMISSION 2 bo A 250
    public 11 SUBMISSION 3 bo B 290
    public 12 SUBMISSION 4 bo B 295
    public 13 PHASE ceremony
    public 14 REVEAL 1 bo A
    public 15 VERDICT 2 bo A 250 AC
    public 16 SCORE bo 1 250
    public 17 REVEAL 2 bo B
    public 18 VERDICT 3 bo B 290 WA
    public 19 REVEAL 3 bo B
    public 20 VERDICT 4 bo B 295 AC
    public 21 SCORE bo 2 565
    public 22 RANKS bo:2>1 ann:1>2
    public 23 FIRST B bo 4
    public 24 PLACE ann 2 silver
    public 25 PLACE bo 1 gold
    public 26 PHASE final

## The protocol

Each request is a line, and its reply begins with `OK` or `ERR reason` (src/terms.stet lists the refusals). A client is a spectator unless its first line is a `LOGIN`.

| Request | What it does |
|-|-|
| `LOGIN judge token` | Lets the client publish, and gives it the judges' standings and feed. |
| `LOGIN team token [n]` | Sends the team its own feed, from the start or after notice n. Its standings and subscription are the public's. |
| `STANDINGS` | Replies `OK rows phase n`, where n is the feed's latest notice, and then the rows. |
| `FOLLOW n topic…` | Subscribes to the notices after number n, which may be `now`. It replaces any earlier subscription, and replies `OK n`. The topics are `team:NAME`, `problem:A`, `ranks` and `all`. |
| `UNFOLLOW` | Ends the subscription. |

A row is `rank team solved penalty`, and then a cell for each problem that the team has tried. The cell `A:250/2/0` is a solution at minute 250, after 2 wrong tries and with none pending, and `B:-/0/1` is unsolved with 1 pending. A solved problem costs its minute, and 20 for each wrong try before it. A compile error costs nothing.

| Judges only | What it does |
|-|-|
| `CONTEST minutes problems` | Gives the contest's length, and how many problems it has, from A on. |
| `TEAM name` | Adds a team. |
| `SUBMIT id team problem minute` | Publishes a submission. One from the last hour has to wait for `FREEZE`. |
| `VERDICT id code` | Judges it `AC`, `WA`, `TLE`, `MLE`, `RTE` or `CE`. |
| `REJUDGE id code [n]` | Changes its verdict, as that submission's nth rejudgment. n counts from 1, and is 1 if it's left out. |
| `FREEZE` | Begins the freeze, which nothing else does. Send it when the last hour begins. |
| `END` | Begins the ceremony, with or without a `FREEZE`, and closes the contest to new teams. |
| `REVEAL n` | Releases the nth hidden result, counting from 1. The last one makes the standings final. |
| `REVEAL n CELL` | Makes reveal n, and goes on while the next result has the same team and problem. |
| `REVEAL n TO rank` | Makes reveals from n on, while the next result's team has a public rank greater than `rank`, which is from 0 to 1,000. |
| `NEXT` | Changes nothing. Replies `OK n team rank problem left`: the next reveal's number, the team, its public rank and the problem, and how many results are hidden in all. If none is, it replies `OK n`. |
| `MEDALS gold silver bronze [n]` | Says how many ranks get each medal, from 0 to 1,000, as the nth change of the medals. n is 1 if it's left out, and the medals all begin at 0. |

`OK` means that a command is on disk. After `ERR not_saved`, `ERR maybe_saved` or no reply, send it again. If `ERR not_saved` keeps coming, the disk or the memory may be full (see Memory). If it was saved the first time, the repeat changes nothing, whatever has happened in between. A repeated `VERDICT` or `REJUDGE` is refused if the submission now has another verdict, and a repeated `MEDALS` if the medals are now others.

While the contest is open, a new submission from the last hour gets `ERR not_frozen`, unless another refusal applies. It leaves no trace, and its id stays free. If the minute was right, send `FREEZE` and then the submission again. So a contest of an hour or less needs `FREEZE` before its first submission.

From `END` until the first reveal, a new submission is treated as it is during the freeze, whether or not there was one. It's announced, its verdict is hidden, and the reveals wait for that verdict. From the first reveal on, it gets `ERR after_the_end`, so make sure that every judge has finished publishing before you send that.

A submission's count is how many rejudgments have changed its verdict, hidden or not. Once it has been judged, `REJUDGE` gets the first of these answers that applies, in every phase:

| If | Answer |
|-|-|
| n is more than the count plus one | `ERR out_of_order` |
| the submission already has that code | `OK`. Nothing changes, not even the count. |
| n is the count or less | `ERR already_rejudged count code`, with the judges' present verdict. To overrule that, send the count plus one. |
| otherwise | `OK`. The verdict changes, and the count becomes n. |

`MEDALS` has the same four answers, in every phase once `CONTEST` has been sent. Its third is `ERR already_set count gold silver bronze`. The setting itself isn't announced. A rank of `gold` or better gets gold, the next `silver` ranks get silver, and the next `bronze` ranks get bronze. So teams that share a rank share a medal. A team that solved nothing gets none.

A run of reveals, by `CELL` or `TO`, also stops when the standings are final, or after 1,000 reveals. It's saved whole or not at all, and has the refusals of `REVEAL n`. It replies `OK k`, where k is how many reveals the contest has had, and does nothing else if reveal n was already made. Otherwise, if none of those refusals applies and reveal n's team already has a public rank of `rank` or better, `TO` gets `ERR rank_reached` and changes nothing. If nothing is hidden, either run makes the standings final. `NEXT` is refused with `not_ended`, `all_revealed`, or `still_judging` and the lowest ten ids that have no verdict.

A team is *settled* when it, and every team whose public rank is the same or worse, has nothing hidden and has the same rank on both boards. Each settled team gets a `PLACE`, from the bottom up, unless its latest one says the same. That happens after each reveal, and once the standings are final, after each change to a verdict or the medals. A place is never withdrawn, only replaced.

A notice can arrive between any two replies. It begins with its feed, which is `public`, `judges` or `team`, and its number in that feed. To carry on after a lost connection, pass the last number to `FOLLOW`, or for a team's own feed to `LOGIN`.

| Notice | Goes to followers of |
|-|-|
| `CONTEST minutes problems` | anything |
| `PHASE frozen`, `ceremony` or `final` | anything |
| `TEAM name` | the team |
| `SUBMISSION id team problem minute` | the team or the problem |
| `VERDICT id team problem minute code` | the team or the problem, and the team's own feed |
| `REJUDGED id team problem minute old>new` | the team or the problem, and the team's own feed |
| `SCORE team solved penalty` | the team, and the team's own feed |
| `RANK team rank`, just after each `SCORE` there | only the team's own feed |
| `RANKS team:old>new …` | `ranks`. A team's followers get just its move. |
| `FIRST problem team id`, or `FIRST problem` if nobody is first any more | the problem, or a team that gains or loses it |
| `REVEAL n team problem`, just before the result | the team, the problem or `ranks` |
| `PLACE team rank medal`, where the medal is `gold`, `silver`, `bronze` or `-` | the team or `ranks` |

`RANK` tells a team where its new score puts it: one more than the number of teams that have a better score, so equal teams share it. It follows a rejudgment's `SCORE` too, even if the rank is the same as before. A verdict that leaves the score as it was sends none, and nor does a reveal or being overtaken. It's saved with the verdict, so a team that logs in later hears the rank that it was given then.

    team 1 VERDICT 1 ann A 100 AC
    team 2 SCORE ann 1 100
    team 3 RANK ann 1

**During the freeze and the ceremony, `RANK` sets the team's true score against the other teams' public scores,** since its true rank would give away their hidden verdicts. So it may be better or worse than the true one, and two teams may both be told that they lead.

## Limits

A contest can have 1,000 teams, 1,000 submissions from each, 26 problems and 31 days. A request can have 4,096 bytes.

**Secrecy covers what is sent, and not when it arrives.** A hidden solution takes the server longer than a wrong answer, since it moves the judges' ranks, and a spectator who keeps sending requests can time that. On the server's own machine, with 1,000 teams, one told `AC` from `WA` 84% of the time. With 100 teams it was 54%, or little better than a coin. That was measured before `RANK`, which adds a little more work to a solution.

**A delayed place can give away a hidden rejudgment.** Suppose that the last team has nothing pending and shares its rank with nobody, but gets no `PLACE`. The audience can tell that a rejudgment is still hidden: either the team's own, or one that will drop a team from above to its level or lower. That may spoil the fall, though not say whose it is. Likewise, a place that comes on time shows that the hidden results will leave that team's rank as it is. No place is announced before the first reveal.

**Other commands wait for a run.** With 1,000 teams, a run of 1,000 reveals took about 2 seconds if each had 30 submissions, and 26 if each had 1,000. Spectators were served meanwhile, and nobody hears of a run until all of it is saved.

**A crowd gets the time that's left over.** With 1,000 listeners following `ranks`, a judge's 1,000 solutions took 3 to 5 seconds, and the listeners took 90 to catch up. While spectators kept the server busy, a judge's command took 2 ms, or 8 in the largest contest. With 1,800 spectators at their address reading nothing, a judge and a team got the standings within a quarter of a second, even in the largest contest. Other spectators at that address may wait a minute, and get `ERR server_full`.

**Earlier builds can't open data once this one has saved to it,** so copy the folder first if you may want to go back. This build opens theirs, in any phase. Their notices keep their numbers, and their old scores get no `RANK`. Data from before `PLACE` has no places announced yet.

**One client may take every spectator's place,** and keep them. The teams and the judges keep their own, unless they share an address with it. If that's a public one, the limits below apply. At any address, even a tunnel's, a flood of new connections can evict a team or a judge whose `LOGIN` hasn't arrived yet.

**A hall behind one router counts as one address.** If that's on the server's machine or a private network, it may use every connection. A public address (for IPv6, a /48) meets these limits, which come from the documentation of Stet's libraries and haven't been measured here:
- Once three quarters of the server's connections are taken, an address that holds half of them gets no more. The last eighth is kept for addresses that hold fewer than eight. Both apply before `LOGIN`, so a team or a judge in that hall gets `ERR server_full` too. Give the server at least twice as many connections as the hall will use, or connect the hall by a private network or a tunnel.
- After 30 wrong tokens, the address gets one more try every 2 seconds, and otherwise `ERR too_many_tries`. A token of 16 bytes or more is always checked, so use those.

## Memory

The whole contest is in memory, with every notice that it has ever sent, so the server only grows. Its limit is `STET_MEMORY`, or else the container's or the machine's memory. No limit fits every contest.

**What makes it grow** is mostly changes of rank. A `RANKS` notice lists each team that moved, and both the judges' and the public's feeds keep it. That costs about 50 bytes for each team that moves, so a solution or a rejudgment that moves 1,000 teams takes 50 KB, where a submission and its verdict take about 250 bytes. Rejudgments have no limit, and undoing a solution frees nothing. These were measured with 1,000 teams and 26 problems:

| Contest | Data | Whole process |
|-|-:|-:|
| An ordinary one: 30 random submissions a team, a third of them accepted | 70 MB | 85 MB |
| 1,000 random submissions a team, 1% of them accepted | 240 MB | 290 MB |
| 100 submissions a team, where each team in turn solves each problem, and so moves all of those that it was tied with | 685 MB | 720 MB |
| The same, after about 3,000 of its solutions are rejudged `WA`. This fills 1 GB. | 768 MB | 800 MB |
| The same, after all 26,000 are. This fits in 2 GB. | 1,345 MB | 1,410 MB |

Each connection adds about 10 KB to the data, and takes about 50 KB in all while its client isn't reading. A judge or a team that's slow to read the standings also keeps the old version of each row that changes meanwhile. So leave room: keep the data under half of the limit.

**It's full when the data reaches three quarters of the limit.** A command that adds anything then gets `ERR not_saved`, and the server's standard error says `can't save a command: memory is full, so nothing was saved`. The standings and the feeds can still be read. Earlier, it warns that `half of memory is used`, and then that `memory is nearly full`.

**To carry on,** give it more. Sending the command again may work for a while, but neither that nor a restart with the same limit makes room for long.
1. Stop the server with SIGTERM.
2. Start it on the same `--data` folder, with the same tokens and twice the limit, such as `STET_MEMORY=2G`. The machine, and any container, has to have that much. If it hasn't, copy the folder to one that has. The contests above started in 1 to 10 seconds.
3. Log in again, and send each command that didn't get `OK`. Subscribers and teams carry on from their last numbers.

Nothing that got `OK` is lost. Keep the higher limit from then on, since a server whose data is over its limit may start, but serves nobody.

## How we know that it's right

`stet prove --list-claims` lists the claims. The proofs trust Stet's libraries, including its store, and say nothing of a call that panics. Many start from the facts in src/invariants.stet, which are proved of a new contest and of every change to it. Nothing checks those facts when saved data is read.

Most of the rules rest on these things, which are only tested:
- A request is parsed correctly, and the numbers and topics in a `LOGIN` or a `FOLLOW` are the ones that get used.
- Each team's name leads to that team and no other.
- A connection reads and changes the latest saved contest.
- The text of a notice or a row of the standings says what was worked out.

The numbers are those of the rules in NOTES.md. A *board* is the submissions, verdicts and scores as one audience knows them. The judges have one, and the public has another.

**1. Nothing that's sent during the freeze gives a hidden verdict away.**
- *Proved:* Until `END`, no verdict on a last-hour submission is on the public board or in its feed (src/invariants.stet).
- *Proved:* During the freeze and the ceremony, a verdict or a rejudgment changes only the judges' board and its own team's feed. Until the next reveal, it makes no difference to a spectator's standings, notices, notice numbers or replies to `FOLLOW` (src/secrecy.stet). Nor does it change what any other team is sent, including the reply to its `LOGIN` (src/team_secrecy.stet).
- *Proved, and also checked on every change:* no verdict on the public board changes while the contest is frozen.
- *Only tested:* that a connection's other replies, and when it closes, give nothing away. A test compares all that a team and two spectators are sent, in contests with different secrets.
- *Not kept:* the time that a reply takes depends on hidden verdicts. And from the first reveal on, the order of the reveals shows which teams have nothing hidden, and the places can hint at results that are still hidden. See Limits.

**2. A team hears its own verdicts.**
- *Proved:* In every phase, a new verdict or rejudgment is the next notice in its team's feed, and no other team's verdict, score or rank is ever put there (src/acceptance.stet, src/fairness.stet).
- *Proved:* Reading that feed from a given number gives every later notice, once and in order. The same goes for the notices that a subscriber follows (src/delivery.stet). A connection sends all that there is to read before it waits (src/talk.stet).
- *Only tested:* that a waiting connection wakes for a new notice and carries on from where it was, and which notices a topic covers.

**3. Teams are ranked by problems solved, and then by penalty time.**
- *Proved:* A team's score counts the problems for which it has an accepted submission. Each costs the minute of the earliest one, and 20 for each earlier try that was rejected for anything but a compile error. A rank is one more than the number of teams with a better score. The listing has every team once, best first, and ties in the order that they were added (src/scoring.stet, src/ranking.stet).
- *Only tested,* against a plain model on random contests: that the standings and the notices show those scores and ranks, in that order. First-to-solve notices are only tested too.

**4. Each reveal releases one result, from the bottom up.**
- *Proved:* After `END`, if anything is hidden and everything is judged, the next reveal puts exactly one result on the public board, and tells that verdict and no other in the public feed. It's from the team that's listed lowest of those that have any, even in a tie, and is the first of that team's by problem and then by time. The standings become final just when a reveal leaves nothing hidden (src/reveals.stet).
- *Only tested,* against the model: what `NEXT` tells a judge.

**5. The final standings are the judges'.**
- *Proved:* From the last reveal on, whatever is rejudged, everyone's standings have exactly the judges' rows (src/fairness.stet).

**6. Only a judge can publish, or see the judges' view.**
- *Proved:* A connection changes the contest only after it has logged in as a judge. It gets a spectator's view, or that of the judge or team that it logged in as. A client becomes a judge only if the library finds its token among the judges', and a team only if the token is that team's (src/talk.stet, src/access.stet). Anyone else's `NEXT` gets `ERR judges_only` (src/secrecy.stet).
- *Only tested:* reading the tokens at startup, and that a good token is let in.

**7. Nothing that's saved or heard is lost.**
- *Proved, and also checked on every change:* a notice is never changed or removed.
- *Proved:* A command gets `OK` only after it has been applied, and the store has said that it's saved (src/talk.stet).
- *Only tested,* on a simulated network and disk: crashes, power failures, disk faults, judges who race, and that clients hear only what's saved.

**8. A command that's sent again changes nothing.**
- *Proved:* Once a command of any kind has been accepted, it changes nothing if it's sent again, after any number of others (src/repeats.stet). A submission's count goes up by one when its verdict is replaced, and at no other time (src/acceptance.stet).
- *Only tested:* that the count starts at 0, that it's right after a restart and in data that was saved before `REJUDGE` had a number, and which of the four answers a `REJUDGE` or a `MEDALS` gets.

**9. No submission changes the phase.**
- *Proved:* `FREEZE` freezes an open contest, and nothing else does. Only `END` leaves the freeze, only a reveal or a run ends the ceremony, and no phase comes back. Until `FREEZE` or `END`, the public board has all that the judges' has (src/freeze.stet).
- *Only tested:* that a last-hour submission which comes too soon gets `ERR not_frozen`, and leaves no trace.

**10. A team finishes with the rank and medal in its `PLACE`, unless the judges then change a verdict or the medals.**
- *Proved:* A place in the public feed comes with the first reveal or later, and has the team's rank on the judges' board, with the medal for that rank. From the first reveal on, only a verdict or a change of the medals alters the judges' scores or the medals (src/promises.stet). Rule 5 makes those ranks the final ones.
- *Only tested,* against the model: that every settled team gets its place, on time, in order and without a repeat, in both the public's and the judges' feeds. The proofs would still hold if no place were ever announced.

**11. A run sends what single reveals would.**
- *Proved:* A run leaves the whole contest, with all its feeds, exactly as that many single reveals would. It gets at least as far as reveal n, and makes at most 1,000 (src/runs.stet).
- *Only tested:* that a run goes on as far as it should, where a cell stops, its reply, and that it's saved whole or not at all.

**12. One `RANK` follows each new `SCORE` in a team's own feed.**
- *Proved:* Only a verdict or a rejudgment adds to a team's feed. If it changes the team's score, it adds just that verdict, the new score and one rank, in that order, and otherwise no score or rank. The rank sets the new score against the other teams' public scores, and is the team's rank on the judges' board unless one of those differs from the true one (src/team_ranks.stet). Rule 1's proofs cover it, so it gives away no other team's hidden verdict.
- *Proved:* No `RANK` is ever put in the public's or the judges' feed (src/feeds.stet).
- *Only tested:* that it's saved with the verdict, that old data keeps its numbers, and that the other feeds are otherwise as they were.

**13. Until the first reveal, `END` refuses no submission.**
- *Proved:* Until then, a valid new submission is accepted after `END`, even one from the last hour with no `FREEZE`, and is pending on both boards (src/acceptance.stet). Rule 1's proofs cover its verdict.
- *Only tested:* that the reveals wait for its verdict, and the reason that a later one is given.

**14. A run to a rank stops before that rank.**
- *Proved:* Each reveal that it makes, including the first, is for a team whose public rank is then greater than `rank`, or else releases nothing. If the same single reveal would be valid, it's refused just when its first team has that rank or better (`Contest.reveal_run` in src/contest.stet).
- *Only tested:* that the refusal is `ERR rank_reached`, comes after the others, and leaves no trace.

**15. No crowd of spectators holds up a judge or a team that has logged in.**
- *Proved:* A connection asks for a turn for each batch of notices after its first, and each time that it's woken. A judge or a team never waits to reserve memory (src/talk.stet). No proof says how long anything takes, or that the turns are fair.
- *Only tested,* on the built server: that a judge and a team are served promptly while spectators listen, flood the server with requests, or ask and read nothing, and that the listeners miss nothing.
- *Not kept:* they still share a core and the memory, as Limits and Memory say.

**Valid commands are accepted.**
- *Proved:* The contest doesn't refuse a valid command of any kind, and one that it has just accepted changes nothing if it's repeated at once. A valid rejudgment or change of the medals has the next number, a valid last-hour submission comes after `FREEZE` or `END`, and a valid run hasn't reached its rank. A new submission is pending on both boards. A new verdict reaches the judges' board, and outside the freeze and the ceremony the public feed tells it too (src/acceptance.stet).
- *Only tested:* the reasons for refusals, that a later repeat gets `OK`, and that no command panics.

**No crowd shuts out the teams or the judges.**
- *Proved:* The shares of the connections add up: each team with a token has a place, spectators have some, and a sixteenth is left for the judges (src/quotas.stet).
- *Only tested,* on the built server: that it keeps to those shares. And that a judge and a team get in and are served promptly while other teams listen, flood it with requests or read nothing, or while clients that were turned away hang on.
- *Not kept:* a crowd can shut out those who share its address, as Limits says.

**Also tested on the built server:** a contest of 1,000 teams and 10,000 submissions that ends with a run of 1,000 reveals, that its data folder is private, and that a contest which has filled its memory carries on with a higher limit.
