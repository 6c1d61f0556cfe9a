# Reviews

## 2027-01-08, at ac69de9

I found one bug, which costs nobody a job. I tried these on the running server, with Postgres:
- 600 random districts under `own_school_first`, with 12 sets of cuts each, against a separate model of
  who gets a vacancy, who displaces whom and who is laid off. Their recall lists were checked too, with
  declined vacancies, and with the setting on and off.
- Odd names, codes, numbers and dates, and fields that are misspelled or repeated.
- A stranger, a member and another district's representative, on each route that reads and five that
  write.
- 16 callers at once, with one `Idempotency-Key`, one holder or one teacher's record.
- Killing the server during a review of 40,000 grievances. Nothing was half saved, and a retry saved it
  once.
- 25,000 and 75,000 teachers, with one appointment each, in 500 schools. Cutting every held position
  took 3 and 20 seconds, with the setting on or off. I didn't get the 503 that README.md warns of.

Unless a case says otherwise, A, B and C have one open appointment each, from September 1 of 2010, 2015
and 2020. Teachers hold only `math`, and positions require only `math`. The contract allows displacement
and has no tie breakers. The proposal is for 2027-09-01, and has empty `layoffs` and no `reassignments`.

### Bug: two teachers are sent to each other's schools, when both could stay at their own
**Input.** The contract has `own_school_first`. A also holds `art`. A holds P1 at Pine, B holds P2 at
Elm, and C holds P3 at Oak. The vacancies are V1 at Elm, V2 at Oak, and V3 at Oak, which requires only
`art`. The proposal cuts P1, P2 and P3, and reassigns A to V3, B to V1 and C to V2.

**Right answer.** Just what the district proposes. All three fit only if A takes V3, which leaves B and C
a vacancy each at their own school. TICKET.md says that when a review has a choice of places for a
teacher, "it picks one at their own school", and README.md puts such a vacancy first.

**What it did.** A takes V3, B of Elm takes V2 at Oak, and C of Oak takes V1 at Elm. The district's
placements of B and C are shown with `"agrees": false`. There's no grievance. If V3's code is V0 instead,
both stay at their own schools.

NOTES.md's "the fewest moves decide" permits this. I count it anyway, since both teachers lose and nobody
gains. It isn't NOTES.md's open question either, as nobody here has to leave their school to fit a
colleague in. The random districts gave such a pair about 240 times in 7,200 sets of cuts.

### For the owner to decide
README.md or NOTES.md allows each of these. I saw each happen, and each could hurt someone.
1. **A recall right can be bypassed with no grievance,** despite rule 11. With `recall_months` 24, A is
   laid off from 2027-07-01 and is offered V1. A proposal that cuts nothing and reassigns the junior B to
   V1 raises nothing. Nor does saving V1 with a newly hired holder.
2. **A senior can be laid off ahead of a junior with no grievance.** B also holds `art`, which no position
   requires. A's and B's positions are cut, and only A is laid off. A's outcome "agrees", and the only
   sign is that B's doesn't.
3. **An outsider can be hired for a teacher's only vacancy with no warning.** A's position is cut, and an
   outsider is hired for V1, the only other position. The review gives A V1, and says that the district
   agrees.
4. **A grievance can call a filled position vacant.** In the district of 1, cut B's position, lay off B
   with empty `reassignments`, and hire A for V1. B's grievance says that V1 "is left vacant".
5. **A teacher who has stopped working can displace one who hasn't.** A served from 1990 to 2020, has no
   `leaves_on`, and is still P1's holder. Cut P1, and the review agrees that B is laid off.
6. **A teacher is laid off though another chain would keep everyone.** B also holds `art`, and an `art`
   position is vacant. Cut A's position, and A displaces C, who is laid off. Displacing B would cost no job.
7. **The most senior teacher is the one sent from their school to make room** (see NOTES.md's open
   question). Under `own_school_first`, A and B of Elm also hold `art`, and C is of Oak. Elm has two `math`
   vacancies, and Oak has one in `art`. Cut all three positions, and A goes to Oak, while B and C get Elm.
8. **An unrelated missing lottery number cancels a lottery.** Under `lower_lottery_number`, A and B began
   on the same day as a teacher with no number, position or credential. A drew 1, and B 2. Cut A's
   position and lay off A, and the review agrees. A does get `tie_unresolved`, which names the missing number.

## 2027-01-08, second review, at 886775b

I looked where the review above didn't. I found one bug, a timeout after a very large layoff, and no new
wrong answer. The code hasn't changed, so the bug above still stands. I tried these on the running
server, with Postgres:
- A database made by the first version (f41c1be), then opened by the one before this ticket (6f9a68c), and
  then by this one. Its records, reviews, grievances and tokens all worked as before.
- 300 random districts without `own_school_first`, on eight dates around leap days and month ends. Service,
  valid credentials and `recall_until` matched a separate model. The lists, standings and 2,400 reviews,
  with all nine grounds, matched 6f9a68c's.
- Three copies of the server, started together on one database. I entered 3,000 teachers from up to 12
  callers, and removed teachers while giving them a position. I also ended the database's connections
  during 600 reviews. With retries, each was saved once, with all of its grievances.
- An `Idempotency-Key` reused after an upgrade, for another district or proposal, and by another account.
- Paging through codes such as `-`, `00` and `NULL`, another list's `next`, and odd query strings.
- Long histories, and reading back a review of 75,000 teachers. These districts were loaded by SQL.

Cases have the same defaults as in the review above.

### Bug: declined vacancies can keep a large recall list from ever being shown
**Input.** The contract has `recall_months` 24. There are 4,500 teachers, T0000 to T4499, and teacher n has
one open appointment from n days after 2000-01-01. T1500 to T2999 also hold `art`. Each has the layoff
`{"first_day": "2027-07-01", "declined": ["OLD"]}`, and OLD is no longer a position. The vacancies are
V0000 to V2999, and V3000 to V4499, which require only `art`. Ask for `GET …/recall?as_of=2027-09-01`.

**Right answer.** All 4,500 teachers, each with an offer, within seconds. Declining OLD changes nobody's
claims, and without `declined` the server gives that list in 0.5 seconds. README.md gives about 2 seconds
for four times as many.

**What it did.** It answered 504 after 30 seconds. The list has no pages, so a representative can't see
any of it. The same shape took 1.5 seconds with 1,500 teachers, and 11 with 3,000, against 0.1 and 0.3
without `declined`. With 6,000, all 14 tries got 504. Other districts were still served at once.

It takes thousands of vacancies, and thousands of teachers who have declined one, and I chose their order.
With `art` given to a random third of the teachers and vacancies, 18,750 teachers took 10 seconds, against
1 without `declined`. With 40 subjects, declining made little difference.

### For the owner to decide
I saw each of these happen, and none is in the list above. README.md and NOTES.md allow them or are silent.
1. **An outsider can be hired in place of a recall, with no grievance.** With `recall_months` 24, A and B
   are laid off from 2027-07-01. A also holds `art`. V1 and V2 are vacant, and V2 requires only `art`. The
   recall list offers A V2, and B V1. Hiring A for V1 and an outsider for V2 raises nothing, and B stays out.
2. **Entering a layoff stops it from being reviewed.** A, B and C hold P1, P2 and P3. Staff enter A's layoff
   from 2027-09-01. The proposal that cuts P1 and lays off A then gets 422, `holds_no_position`, and
   without A in `layoffs` it gets no grievance. Dated a day earlier, it gets two.
3. **Someone who leaves the next day can cost a colleague their job.** A holds P1, and has `leaves_on`
   2027-09-02. B holds P2. Cut P1, and the review agrees that A displaces B, who is laid off. It also does if
   A's only credential expires on the effective date, as when both are June 30.
4. **A teacher who is due back the next day can lose their position to a junior.** With `recall_months` 24, A is
   P1's holder, and is laid off from 2027-07-01 to 2027-09-01. Cut B's position and reassign B to P1. The
   review agrees, and doesn't mention A.
5. **A returning teacher's position counts as vacant if one old date is left in.** A is P1's holder, left in
   2005, and has a new open appointment from 2010. The record is accepted with its old `leaves_on`. Cut B's
   position, and the review gives B P1 as a vacancy, and doesn't mention A. An old layoff with no
   `last_day` does the same.
6. **A teacher is sent from their school for a senior who gains nothing by it.** Under `own_school_first`, A is
   of Pine, and B of Elm. V1 is at Elm, and V2 at Oak. Cut both positions, and A takes V1, so B goes to Oak.
   A district that sends A to Oak and keeps B at Elm is shown as disagreeing.
7. **A misspelled query parameter is ignored.** `…/seniority?asof=2030-01-01` gives today's list, and the
   only sign is the reply's `as_of`. `…/grievances?review=1` gives every review's grievances.
8. **A district with too many appointments can't be reviewed at all,** as README.md warns. With 30 yearly
   appointments each, 25,000 teachers fit, and 40,000 don't. Their seniority list and standings get 507. A
   review gets 500, and says that "it may have been done".
