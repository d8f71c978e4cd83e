# Frozen Contest Feed

A broker for one programming contest, which speaks lines of text over TCP. Judges publish submissions and verdicts. Judges, each team and the public get their own feeds of notices. The public scoreboard freezes for the last hour, and the ceremony then reveals the hidden results from the bottom up. Everything is saved, so a restart loses nothing.

## Running it

    stet build
    export JUDGE_TOKENS=jo:change-this-judge-token TEAM_TOKENS=ann:change-this-team-token
    tmp/main --listen 127.0.0.1:9000 --data data

Both variables hold `name:token` pairs, with commas between them. Make real tokens at random. There's no TLS, so use a network that you trust, or a tunnel. Each contest needs its own data folder.

Now play a short contest as a judge, from another terminal, in bash:

    exec 3<>/dev/tcp/127.0.0.1/9000
    printf '%s\n' 'LOGIN judge change-this-judge-token' 'CONTEST 300 2' 'TEAM ann' 'TEAM bo' \
      'SUBMIT 1 ann A 100' 'VERDICT 1 AC' 'SUBMIT 2 bo A 250' 'SUBMIT 3 bo B 290' \
      'VERDICT 2 AC' 'VERDICT 3 AC' END 'REVEAL 1' 'REVEAL 2' >&3
    head -n 13 <&3

And replay it as a spectator who follows bo:

    exec 4<>/dev/tcp/127.0.0.1/9000
    echo 'FOLLOW 0 team:bo' >&4
    timeout 1 cat <&4

    OK 0
    public 1 CONTEST 300 2
    public 3 TEAM bo
    public 7 RANKS bo:1>2
    public 9 PHASE frozen
    public 10 SUBMISSION 2 bo A 250
    public 11 SUBMISSION 3 bo B 290
    public 12 PHASE ceremony
    public 13 REVEAL 1 bo A
    public 14 VERDICT 2 bo A 250 AC
    public 15 SCORE bo 1 250
    public 16 REVEAL 2 bo B
    public 17 VERDICT 3 bo B 290 AC
    public 18 SCORE bo 2 540
    public 19 RANKS bo:2>1
    public 20 FIRST B bo 3
    public 21 PHASE final

## The protocol

Each request is a line, and its reply begins with `OK` or `ERR reason` (src/terms.stet lists the refusals). A client is a spectator unless its first line is a `LOGIN`.

| Request | What it does |
|-|-|
| `LOGIN judge token` | Lets the client publish, and gives it the judges' standings and feed. |
| `LOGIN team token [n]` | Sends the team its own feed, from the start or after notice n. Its standings and subscription are the public's. |
| `STANDINGS` | Replies `OK rows phase n`, where n is the feed's latest notice, and then the rows. |
| `FOLLOW n topic…` | Subscribes to the notices after number n, which may be `now`. It replaces any earlier subscription, and replies `OK n`. The topics are `team:NAME`, `problem:A`, `ranks` and `all`. |
| `UNFOLLOW` | Ends the subscription. |

A row is `rank team solved penalty`, and then a cell for each problem that the team has tried. The cell `A:250/2/0` is a solution at minute 250, after 2 wrong tries and with none pending, and `B:-/0/1` is unsolved with 1 pending. A solved problem costs its minute, and 20 for each wrong try before it. A compile error costs nothing.

| Judges only | What it does |
|-|-|
| `CONTEST minutes problems` | Gives the contest's length, and how many problems it has, from A on. |
| `TEAM name` | Adds a team. |
| `SUBMIT id team problem minute` | Publishes a submission. The first one from the last hour begins the freeze. |
| `VERDICT id code` | Judges it `AC`, `WA`, `TLE`, `MLE`, `RTE` or `CE`. |
| `REJUDGE id code` | Changes its verdict. |
| `FREEZE` | Begins the freeze now. Send it on the hour, in case nobody submits. |
| `END` | Closes the contest to submissions, and begins the ceremony. |
| `REVEAL n` | Releases the nth hidden result, counting from 1. The last one makes the standings final. |

`OK` means that a command is on disk. Repeating one changes nothing, so after `ERR not_saved`, `ERR maybe_saved` or no reply, send it again.

A notice can arrive between any two replies. It begins with its feed, which is `public`, `judges` or `team`, and its number in that feed. To carry on after a lost connection, pass the last number to `FOLLOW`, or for a team's own feed to `LOGIN`.

| Notice | Goes to followers of |
|-|-|
| `CONTEST minutes problems` | anything |
| `PHASE frozen`, `ceremony` or `final` | anything |
| `TEAM name` | the team |
| `SUBMISSION id team problem minute` | the team or the problem |
| `VERDICT id team problem minute code` | the team or the problem, and the team's own feed |
| `REJUDGED id team problem minute old>new` | the team or the problem, and the team's own feed |
| `SCORE team solved penalty` | the team, and the team's own feed |
| `RANKS team:old>new …` | `ranks`. A team's followers get just its move. |
| `FIRST problem team id`, or `FIRST problem` if nobody is first any more | the problem, or a team that gains or loses it |
| `REVEAL n team problem`, just before the result | the team, the problem or `ranks` |

A contest can have 1,000 teams, 1,000 submissions from each, 26 problems and 31 days. A request can have 4,096 bytes.

## How we know that it's right

**Proved,** of the functions that apply commands and write replies:
- While results are hidden, a verdict or a rejudgment changes only the judges' board and the teams' own feeds. Until a reveal, no other command lets those affect anything else. A spectator's standings, replies to `FOLLOW` and notices, with their numbers, don't depend on them (src/secrecy.stet).
- In every phase, a verdict that changes a team's results is added to that team's own feed. No verdict or score of another team's ever is (src/fairness.stet).
- A reveal changes the public results of at most one team, and no team with a worse public score had anything hidden.
- When the ceremony ends, the public standings have exactly the same rows as the judges'.
- A team's score counts the problems for which it has an accepted submission. Each costs the minute of the earliest one, and 20 for each wrong try before it. A rank is one more than the number of teams with a better score.

**Checked on every change,** which isn't saved if it breaks one of these: a notice is never changed or removed, and no verdict reaches the public board between the freeze and `END`.

**Only tested:**
- Against a plain model, on random contests: when the freeze begins, which tries count as wrong and which came first, the text of the standings, rank and first-to-solve notices, that a reveal releases exactly one result, and that the ceremony ends. Also that a team is shown nothing of other teams' hidden verdicts.
- On a simulated network and disk: logins, that only judges publish, the delivery of notices, judges who race, crashes and a full disk.
- On the built server: a contest of 1,000 teams and 10,000 submissions, and a crowd of spectators that fills it.

**Not covered:** how long the server takes to reply, which a busy judge can affect. And once the reveals begin, their order shows which teams have nothing left to reveal.
