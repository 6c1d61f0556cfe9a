# Reviews

## 2027-01-08, at ac69de9

I found one bug, which costs nobody a job. I tried these on the running server, with Postgres:
- 600 random districts under `own_school_first`, with 12 sets of cuts each, against a separate model of
  who gets a vacancy, who displaces whom and who is laid off. Their recall lists were checked too, with
  declined vacancies, and with the setting on and off.
- Odd names, codes, numbers and dates, and fields that are misspelled or repeated.
- A stranger, a member and another district's representative, on each route that reads and five that
  write.
- 16 callers at once, with one `Idempotency-Key`, one holder or one teacher's record.
- Killing the server during a review of 40,000 grievances. Nothing was half saved, and a retry saved it
  once.
- 25,000 and 75,000 teachers, with one appointment each, in 500 schools. Cutting every held position
  took 3 and 20 seconds, with the setting on or off. I didn't get the 503 that README.md warns of.

Unless a case says otherwise, A, B and C have one open appointment each, from September 1 of 2010, 2015
and 2020. Teachers hold only `math`, and positions require only `math`. The contract allows displacement
and has no tie breakers. The proposal is for 2027-09-01, and has empty `layoffs` and no `reassignments`.

### Bug: two teachers are sent to each other's schools, when both could stay at their own
**Input.** The contract has `own_school_first`. A also holds `art`. A holds P1 at Pine, B holds P2 at
Elm, and C holds P3 at Oak. The vacancies are V1 at Elm, V2 at Oak, and V3 at Oak, which requires only
`art`. The proposal cuts P1, P2 and P3, and reassigns A to V3, B to V1 and C to V2.

**Right answer.** Just what the district proposes. All three fit only if A takes V3, which leaves B and C
a vacancy each at their own school. TICKET.md says that when a review has a choice of places for a
teacher, "it picks one at their own school", and README.md puts such a vacancy first.

**What it did.** A takes V3, B of Elm takes V2 at Oak, and C of Oak takes V1 at Elm. The district's
placements of B and C are shown with `"agrees": false`. There's no grievance. If V3's code is V0 instead,
both stay at their own schools.

NOTES.md's "the fewest moves decide" permits this. I count it anyway, since both teachers lose and nobody
gains. It isn't NOTES.md's open question either, as nobody here has to leave their school to fit a
colleague in. The random districts gave such a pair about 240 times in 7,200 sets of cuts.

### For the owner to decide
README.md or NOTES.md allows each of these. I saw each happen, and each could hurt someone.
1. **A recall right can be bypassed with no grievance,** despite rule 11. With `recall_months` 24, A is
   laid off from 2027-07-01 and is offered V1. A proposal that cuts nothing and reassigns the junior B to
   V1 raises nothing. Nor does saving V1 with a newly hired holder.
2. **A senior can be laid off ahead of a junior with no grievance.** B also holds `art`, which no position
   requires. A's and B's positions are cut, and only A is laid off. A's outcome "agrees", and the only
   sign is that B's doesn't.
3. **An outsider can be hired for a teacher's only vacancy with no warning.** A's position is cut, and an
   outsider is hired for V1, the only other position. The review gives A V1, and says that the district
   agrees.
4. **A grievance can call a filled position vacant.** In the district of 1, cut B's position, lay off B
   with empty `reassignments`, and hire A for V1. B's grievance says that V1 "is left vacant".
5. **A teacher who has stopped working can displace one who hasn't.** A served from 1990 to 2020, has no
   `leaves_on`, and is still P1's holder. Cut P1, and the review agrees that B is laid off.
6. **A teacher is laid off though another chain would keep everyone.** B also holds `art`, and an `art`
   position is vacant. Cut A's position, and A displaces C, who is laid off. Displacing B would cost no job.
7. **The most senior teacher is the one sent from their school to make room** (see NOTES.md's open
   question). Under `own_school_first`, A and B of Elm also hold `art`, and C is of Oak. Elm has two `math`
   vacancies, and Oak has one in `art`. Cut all three positions, and A goes to Oak, while B and C get Elm.
8. **An unrelated missing lottery number cancels a lottery.** Under `lower_lottery_number`, A and B began
   on the same day as a teacher with no number, position or credential. A drew 1, and B 2. Cut A's
   position and lay off A, and the review agrees. A does get `tie_unresolved`, which names the missing number.
