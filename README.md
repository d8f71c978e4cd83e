# Frozen Contest Feed

This is a broker for one programming contest. Judges send it submissions and verdicts, as lines of text over TCP, and it keeps the standings and tells judges, teams and spectators what each may know. The public scoreboard freezes for the last hour. At the ceremony, the broker reveals the hidden results from the bottom up, and announces each team's place and medal. Everything is saved, so a restart loses nothing.

## A short contest

Build the server and start it:

    stet build
    export JUDGE_TOKENS=jo:change-this-judge-token TEAM_TOKENS=ann:change-this-team-token
    tmp/main --listen 127.0.0.1:9000 --data data

In another terminal, in bash, log in as a judge and play the contest. ann solves A before the freeze, and bo solves A and B during it:

    exec 3<>/dev/tcp/127.0.0.1/9000
    printf '%s\n' 'LOGIN judge change-this-judge-token' 'CONTEST 300 2' 'TEAM ann' 'TEAM bo' \
      'SUBMIT 1 ann A 100' 'VERDICT 1 AC' FREEZE 'SUBMIT 2 bo A 250' 'SUBMIT 3 bo B 290' \
      'SUBMIT 4 bo B 295' 'VERDICT 2 AC' 'VERDICT 3 WA' 'VERDICT 4 AC' END STANDINGS >&3
    head -n 17 <&3 | tail -n 3

Each command gets `OK`, and the judges' standings show that bo has won:

    OK 2 ceremony 20
    1 bo 2 565 A:250/0/0 B:295/1/0
    2 ann 1 100 A:100/0/0

The public doesn't know that yet. Set a gold medal and a silver, look at what's next, reveal one result, and then reveal both of bo's tries at B:

    printf '%s\n' 'MEDALS 1 1 0' NEXT 'REVEAL 1' NEXT 'REVEAL 2 CELL' >&3
    head -n 5 <&3

The replies are:

    OK
    OK 1 bo 2 A 3
    OK
    OK 2 bo 2 B 2
    OK 3

Now replay the ceremony as a spectator who follows the ranks and bo, from notice 12 on:

    exec 4<>/dev/tcp/127.0.0.1/9000
    echo 'FOLLOW 12 ranks team:bo' >&4
    timeout 1 cat <&4

The spectator hears:

    OK 12
    public 13 PHASE ceremony
    public 14 REVEAL 1 bo A
    public 15 VERDICT 2 bo A 250 AC
    public 16 SCORE bo 1 250
    public 17 REVEAL 2 bo B
    public 18 VERDICT 3 bo B 290 WA
    public 19 REVEAL 3 bo B
    public 20 VERDICT 4 bo B 295 AC
    public 21 SCORE bo 2 565
    public 22 RANKS bo:2>1 ann:1>2
    public 23 FIRST B bo 4
    public 24 PLACE ann 2 silver
    public 25 PLACE bo 1 gold
    public 26 PHASE final

## Running a contest

Give each contest its own data folder. `JUDGE_TOKENS` and `TEAM_TOKENS` hold `name:token` pairs, with commas between them. Make each token at random, with at least 16 bytes and no spaces. There's no TLS, so use a network that you trust, or a tunnel. For 1,000 teams and as many spectators, allow the server 4,096 open files and 1 GB of memory, as in `STET_MEMORY=1G`.

Each request is a line, and its reply begins with `OK` or `ERR reason`. src/terms.stet explains the refusals. A judge's first line is `LOGIN judge token`, and only a judge may send the commands in this section and the next.

| Command | What it does |
|-|-|
| `CONTEST minutes problems` | Gives the contest's length, and how many problems it has, from A on. |
| `TEAM name` | Adds a team. |
| `SUBMIT id team problem minute` | Publishes a submission. |
| `VERDICT id code` | Judges it `AC`, `WA`, `TLE`, `MLE`, `RTE` or `CE`. |
| `REJUDGE id code [n]` | Changes a verdict, as that submission's nth rejudgment. n is 1 if it's left out. |
| `FREEZE` | Begins the freeze, for good. |

**It's always safe to send a command again.** `OK` means that it's on disk. After `ERR not_saved`, `ERR maybe_saved` or no reply, send it again. If it was saved the first time, the repeat changes nothing, though it's refused if someone has since changed that verdict or the medals.

**The broker has no clock, so send `FREEZE` when the last hour begins.** Until then, a new submission from the last hour gets `ERR not_frozen`, unless another refusal applies, and its id stays free. So a contest of an hour or less needs `FREEZE` before its first submission. From then until the ceremony is over, every verdict and rejudgment is hidden from the public until it's revealed, even one on an early submission.

**Rejudgments are numbered,** so that one judge can't overrule another by accident. A submission's count is how many rejudgments have changed its verdict, hidden or not. Once it has been judged, in every phase, `REJUDGE` gets the first of these answers that applies:

| If | Answer |
|-|-|
| n is more than the count plus one | It gets `ERR out_of_order`. |
| the submission already has that code | It gets `OK`, and nothing changes, not even the count. |
| n is the count or less | It gets `ERR already_rejudged count code`, with the present verdict. To overrule that, send the count plus one. |
| otherwise | It gets `OK`, the verdict changes, and the count becomes n. |

## Hosting the ceremony

| Command | What it does |
|-|-|
| `MEDALS gold silver bronze [n]` | Says how many ranks get each medal, from 0 to 1,000. They all begin at 0. |
| `END` | Begins the ceremony for good, with or without a `FREEZE`, and closes the contest to new teams. |
| `NEXT` | Changes nothing, and replies `OK n team rank problem left`. That's the next reveal's number, its team, that team's public rank, the problem, and how many results are hidden in all. If none is, it replies `OK n`. |
| `REVEAL n` | Releases the nth hidden result, counting from 1. |
| `REVEAL n CELL` | Makes reveal n, and goes on while the next result has the same team and problem. |
| `REVEAL n TO rank` | Makes reveals from n on, while the next result's team has a public rank greater than `rank`, which is from 0 to 1,000. |

1. **Set the medals,** at any time after `CONTEST`. The setting isn't announced. A rank of `gold` or better gets gold, the next `silver` ranks get silver, and the next `bronze` ranks get bronze. Teams that share a rank share a medal, and a team that solved nothing gets none. Changes of the medals are numbered as rejudgments are, with the same four answers, of which the third is `ERR already_set count gold silver bronze`.
2. **Send `END`, and let every judge finish publishing.** Submissions are still accepted and announced, and verdicts are hidden, as during the freeze. The first reveal that's made closes the contest, even if it releases nothing, and a new submission then gets `ERR after_the_end`.
3. **Send `NEXT`, to see that everything is judged.** While any submission has no verdict, a reveal gets `ERR still_judging`, and so does `NEXT`, which adds the lowest ten such ids. Both get `ERR not_ended` before the ceremony, and `ERR all_revealed` after it.
4. **Reveal the results.** Each comes from the team that's listed lowest in the public standings, of those that have any hidden. A team's results go problem by problem, earliest first. The last reveal makes the standings final, and if nothing is hidden, that still takes one reveal or run.

**A run makes several reveals at once,** by `CELL` or `TO`. With twelve medals, `REVEAL 1 TO 12` hurries through the lower ranks, and stops before the medalists. A run also stops when the standings are final, or after 1,000 reveals. It replies `OK k`, where k is how many reveals the contest has had, and does nothing else if reveal n was already made. It has the refusals of `REVEAL n`, and after those, `TO` gets `ERR rank_reached` if reveal n's team already has a public rank of `rank` or better.

**Places are announced as teams settle.** A team is settled when it, and every team whose public rank is the same or worse, has nothing hidden and has the same rank in the judges' standings as in the public's. After each reveal, every settled team gets a `PLACE`, from the bottom up, unless its latest one says the same.

**A verdict or the medals can still be changed.** A place is never withdrawn, so one that's made wrong during the ceremony stands until a later reveal finds that team settled. Once the standings are final, a rejudgment is public at once, and any change sends the new places straight away.

## Following a contest

A client is a spectator unless its first line is a `LOGIN`. A judge gets the judges' standings and feed, and everyone else gets the public's.

| Request | What it does |
|-|-|
| `STANDINGS` | Replies `OK rows phase n`, where n is the feed's latest notice, and then the rows. |
| `FOLLOW n topic…` | Subscribes to the notices after number n, which may be `now`, and replies `OK n`. It replaces any earlier subscription. The topics are `team:NAME`, `problem:A`, `ranks` and `all`. |
| `UNFOLLOW` | Ends the subscription. |
| `LOGIN team token [n]` | Sends a team its own feed as well, from the start or after notice n. |

A row is `rank team solved penalty`, and then a cell for each problem that the team has tried. The cell `A:250/2/0` is a solution at minute 250, after 2 wrong tries and with none pending, and `B:-/0/1` is unsolved with 1 pending. A solved problem costs its minute, and 20 for each wrong try before it. A compile error costs nothing. Equal teams share a rank, and are listed in the order that they were added.

A notice can arrive between any two replies. It begins with its feed, which is `public`, `judges` or `team`, and its number in that feed. To carry on after a lost connection, pass the last number to `FOLLOW`, or for a team's own feed to `LOGIN`.

| Notice | Goes to followers of |
|-|-|
| `CONTEST minutes problems` | anything |
| `PHASE frozen`, `ceremony` or `final` | anything |
| `TEAM name` | the team |
| `SUBMISSION id team problem minute` | the team or the problem |
| `VERDICT id team problem minute code` | the team or the problem |
| `REJUDGED id team problem minute old>new` | the team or the problem |
| `SCORE team solved penalty` | the team |
| `RANKS team:old>new …` | `ranks`, and a team's followers get just its move |
| `FIRST problem team id`, or `FIRST problem` if nobody is first any more | the problem, or a team that gains or loses it |
| `REVEAL n team problem`, just before the result | the team, the problem or `ranks` |
| `PLACE team rank medal`, where the medal is `gold`, `silver`, `bronze` or `-` | the team or `ranks` |

**A team's own feed** has each of its `VERDICT` and `REJUDGED` notices at once, hidden or not. If one changes its score, a `SCORE` and a `RANK team rank` follow, even if the rank is the same as before. That rank is one more than the number of other teams whose public score is better than its true one. So while results are hidden, the rank may be wrong, and two teams may both be told that they lead. It's saved with the verdict, and neither a reveal nor being overtaken sends another.

## Limits

A contest can have 1,000 teams, 1,000 submissions from each, 26 problems and 31 days. A request can have 4,096 bytes, not counting its line feed. NOTES.md has the finer rules.

### What can give a secret away

**Secrecy covers what is sent, and not when it arrives.** A hidden solution takes the server longer than a wrong answer, and a spectator who keeps sending requests can time that. With 1,000 teams, a spectator on the server's machine, who knew when each verdict was sent, told `AC` from `WA` for 197 of 200.

**The ceremony gives hints.** The order of the reveals shows which teams have nothing hidden. If the last team has nothing pending and no tie, but gets no `PLACE`, the audience can tell that a rejudgment is still hidden. A place that comes on time shows that the hidden results will leave that rank as it is.

### Delays and crowds

**Other commands wait for a run.** With 1,000 teams, 1,000 reveals took about 2 seconds if each team had 30 submissions, and about 20 if each had 1,000. Spectators are served meanwhile, and nobody hears of a run until all of it is saved.

**A crowd gets the time that's left over.** With 1,000 listeners following `ranks`, a judge's 1,000 solutions took 3 to 5 seconds, and the listeners took 90 to catch up. With 1,800 spectators at their address reading nothing, a judge and a team got the standings within a quarter of a second. Other spectators at that address may wait a minute, and get `ERR server_full`.

**One client may take all of the spectators' connections.** The teams and the judges keep their own. But at any address, even a tunnel's, a flood of new connections can evict a team or a judge there whose `LOGIN` hasn't arrived yet.

**A hall behind one router counts as one address.** A public address may be held to half of the server's connections, and its teams and judges then get `ERR server_full` too. So give the server twice as many connections as the hall will use, or connect the hall by a private network or a tunnel.

### Saved data

**A bad copy can lose the latest commands.** If a crashed server's data is then cut short from outside, as by a bad copy, it opens as an earlier contest, with only a line in the log.

**Copy the data folder before you upgrade,** if you may want to go back. This version opens an earlier one's data in any phase, but an earlier one may not open the data afterwards.

### Memory

The whole contest is in memory, with every notice that it has sent, so the server only grows. Its limit is `STET_MEMORY`, or else the container's or the machine's memory. Most of it goes on changes of rank. A submission and its verdict take about 250 bytes, but one that moves 1,000 teams takes 50 KB, and so does the rejudgment that undoes it. These were measured with 1,000 teams and 26 problems:

| Contest | Data | Whole process |
|-|-:|-:|
| 30 random submissions a team, a third of them accepted | 70 MB | 85 MB |
| 1,000 random submissions a team, 1% of them accepted | 240 MB | 290 MB |
| 100 submissions a team, where each team in turn solves each problem | 685 MB | 720 MB |
| The same, after all 26,000 solutions are rejudged | 1,345 MB | 1,410 MB |

Each connection adds about 10 KB to the data, and one that isn't reading takes more, so keep the data under half of the limit. The server's standard error warns that `half of memory is used`, and then that `memory is nearly full`. At three quarters of the limit, a command that adds anything gets `ERR not_saved`, as it does when the disk is full, and the log says `memory is full`. The standings and the feeds can still be read, and nothing that got `OK` is lost. To carry on:

1. Stop the server with SIGTERM.
2. Start it on the same data, with the same tokens and twice the limit, such as `STET_MEMORY=2G`, on a machine that has that much. Keep that limit, since a server whose data is over its limit serves nobody.
3. Log in again, and send each command that didn't get `OK`.

## What is proved, and what is only tested

The numbers below are those of the rules in NOTES.md, and a file that's named without a folder is in src/proofs. `stet prove --list-claims` lists the claims. The proofs trust Stet's libraries, including its store, and say nothing of a call that panics. Many start from the facts in invariants.stet, which are proved of a new contest and of every change to it, but aren't checked when saved data is read.

Most of the rules also rest on four things that are only tested. A request is parsed correctly, and its numbers and topics are the ones that get used. Each team's name leads to that team. A connection reads and changes the latest saved contest. And the text of a notice or a row says what was worked out.

1. **Nothing that's sent during the freeze gives a hidden verdict away.** It's proved that no last-hour verdict is public before `END` (invariants.stet). It's also proved that until the next reveal, a hidden verdict makes no difference to the standings, notices, notice numbers or replies to `FOLLOW` and `LOGIN` that a spectator or another team gets (secrecy.stet, team_secrecy.stet). It's proved, and also checked on every change, that no public verdict changes during the freeze. That other replies, and when a connection closes, give nothing away is only tested.
2. **A team hears its own verdicts, and a rank with each new score.** It's proved that a new verdict is the next notice in its team's feed, and that nothing about another team is put there (acceptance.stet, own_verdicts.stet). It's proved that a `SCORE` and one `RANK`, worked out as above, follow just when the score changes, and that no `RANK` enters another feed (team_ranks.stet, src/feeds.stet). It's proved that any feed is read out once and in order, and sent before the connection waits (delivery.stet, src/talk.stet). That a waiting connection wakes and carries on, which notices a topic covers, and that the rank is saved with its verdict are only tested.
3. **Teams are ranked by problems solved, and then by penalty time.** The scores, the ranks and the order of the listing are proved (src/scoring.stet, src/ranking.stet). That the standings and the notices show them, and who is first to solve, are only tested, against a plain model on random contests.
4. **Each reveal releases one result, from the bottom up.** It's proved that a reveal makes public just the result that's due, and tells that verdict and no other, and that the standings become final just when nothing is left hidden (reveals.stet). What `NEXT` says is only tested.
5. **The final standings are the judges'.** It's proved that from the last reveal on, whatever is rejudged, everyone's standings have exactly the judges' rows (final_standings.stet).
6. **Only a judge can publish, or see the judges' view.** It's proved that only a connection that logged in as a judge changes the contest or learns anything from `NEXT`, that each gets the view that it logged in for, and that logging in takes the right token (src/admission.stet, src/access.stet, secrecy.stet). Reading the tokens at startup, and letting a good one in, are only tested.
7. **Nothing that's saved or heard is lost.** It's proved, and also checked on every change, that a notice is never changed or removed (src/contest/saving.stet). It's proved that a command gets `OK` only once it has been applied and saved (src/talk.stet). Crashes, power failures, disk faults, judges who race, and that clients hear only what's saved are only tested, in simulation.
8. **A command that's sent again changes nothing.** That's proved for every kind of command, after any number of others, and an immediate repeat is proved to be accepted. It's also proved that a submission's count goes up just when its verdict is replaced (repeats.stet). Which answer a later repeat or a numbered change gets, and the count at first and after a restart, are only tested.
9. **No submission changes the phase.** It's proved that only `FREEZE`, `END` and the reveals move the contest on, that no phase comes back, and that an open contest hides nothing (phases.stet). `ERR not_frozen` is only tested.
10. **A team finishes with the place that it's given.** It's proved that no place comes before the first reveal, that each has the team's true rank and medal, and that only a verdict or a change of the medals then alters those (places.stet). That each settled team gets its place at all, on time, in order and only once is only tested.
11. **A run does what single reveals would, and stops before its rank.** It's proved that a run leaves the contest exactly as that many single reveals would, and makes at most 1,000 (runs.stet). It's proved that it releases no result from its rank or better, and that an otherwise valid run is refused just when its first would be one (src/contest/reveals.stet). That it goes as far as it should, its reply, and that it's saved whole or not at all are only tested.
12. **Until the first reveal, `END` refuses no submission.** It's proved that a valid one is accepted, and shows as pending (acceptance.stet). That the reveals wait for its verdict is only tested.
13. **No crowd of spectators holds up a judge or a team that has logged in.** It's proved that a connection asks for a turn for each further batch of notices and each time that it's woken, and that a judge or a team never waits to reserve memory (src/talk.stet). No proof says how long anything takes, so prompt service is only tested, on the built server, among crowds that listen, flood it or read nothing.

It's also proved that the contest accepts a valid command of every kind (acceptance.stet), and that the quotas of connections leave room for every team, for spectators and for the judges (src/quotas.stet). The reasons for refusals, that no command panics, that the server keeps to those quotas, and that earlier versions' data opens are only tested. The built server is also tested on a contest of 1,000 teams and 10,000 submissions, on filling its memory and carrying on, and on keeping its data folder private.
