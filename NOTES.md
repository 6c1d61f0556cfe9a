# Notes

## Open questions
None.

## Rules that must always hold
1. My seniority is the number of whole days that I've served, and no day counts twice. I gain none
   while I'm laid off or once I've left, and I keep what I'd earned.
2. No teacher displaces a colleague, or is laid off, while a vacancy that suits them goes unused.
3. Only someone who has lost their own position, and has more seniority than I have, can displace me.
4. Nobody is moved to a position without holding every credential that it requires.
5. I'm not laid off while someone less senior has a position that I could claim.
6. A teacher who has left displaces nobody, and takes no vacancy.
7. Under a contract with `own_school_first`, I'm not sent to displace someone at another school while
   my own has a junior whose position I could claim. Nor am I sent to a vacancy at another school if I
   could have one at mine without costing anyone a vacancy, or anyone above me their school.
8. If the district lays me off, and either the contract would keep me or a colleague of my own rank is
   kept, my representative is told.
9. A recall displaces nobody, and no junior is offered a vacancy that I can claim while I'm offered
   none.
10. If I'm passed over while I have a recall right, my representative is told. That includes being left
    on layoff while hired colleagues could make room for me in place of an outsider or my junior.
11. A member sees only their own standing, and can't learn from the service when a colleague plans to
    leave or is due to be laid off. A representative sees only their own district, and only union staff
    change the records.

## Other rules
- A teacher displaces the least senior colleague whose position they're qualified for, looking first at
  their own school under `own_school_first`. That's so even if displacing someone else would end the
  chain at a vacancy and save a job, or would keep a senior in work in place of a junior. Teachers' own
  preferences aren't recorded.
- A vacancy is suitable if the teacher holds every credential that it requires. Distance, hours and
  pay aren't considered.
- A teacher gets the first suitable vacancy by its code, looking first at their own school under
  `own_school_first`. They're moved to another if that makes room for a colleague who would have none,
  or under `own_school_first`, lets one stay at their school. So seniority gives a right to a vacancy,
  and not to a particular one.
- Under `own_school_first`, a vacancy at another school still comes before a junior at a teacher's own.
- Under `own_school_first`, one senior stays at their school even if that sends several juniors from
  theirs. Once anyone has to make way, a teacher's vacancy needn't be the first by code, but the same
  records always give the same answer.
- Teachers whom the tie breakers leave tied share a rank, and neither can displace the other. Where
  one has to go first, the employee number that sorts first as text is favored.
- A tie stands, whatever tie breakers follow, if one of the teachers lacks the lottery number or hire
  date that would decide it. So one missing number ties everyone who was level with that teacher,
  even those who have numbers, and even if that teacher has no position.
- Every calendar day of an appointment counts in full, including part-time work, summers and leave,
  unless it's a day of a layoff. To leave out unpaid leave, enter the appointments on either side of it.
- Reviews and grievances are numbered across all districts, so a gap shows how many were made
  elsewhere, though not where or about whom.
- Representatives receive grievances by reading their district's list. No mail is sent.
- "Today" is the date in UTC.
- Of their colleagues, a member learns only how many there are, how many rank above or with them, and
  whether a position is vacant or held by someone they could displace. So they see a colleague's
  position become a vacancy on the leaving date or a layoff's first day, and not before.
- A teacher holds at most one position, and a position has at most one teacher.
- A teacher who lacks a credential for their own position keeps it. Only a move needs credentials.
- A teacher can't be removed while a position names them as its holder, even if they've left or are
  laid off. Removing them removes their account, and leaves earlier reviews and grievances as they were.
- A teacher who has left keeps their account.
- If a record has several appointments that begin after `leaves_on` or during an open layoff, the refusal
  names the first that was sent. An appointment during a layoff that has a `last_day` is accepted.
- A teacher has at most one account. An account for a district or a teacher that doesn't exist is
  refused with 409.
- Once a token is replaced or its account removed, it's refused even for a request that's still
  arriving, or a review that's still being worked out.
- A credential can be renamed in the catalog, but not removed.
- When two staff save the same record, the later one replaces the earlier one whole.
- A district's placement that differs from the service's, but breaks no rule, is shown as a
  disagreement. It raises a grievance only if it lays off someone whom the service's outcome keeps, or
  has someone displace a colleague when that outcome gives them a vacancy.
- With a bare layoff list, a teacher who is kept is presumed to stay in their position, unless it's
  cut or the contract moves them to make way for someone who is also kept.
- A teacher who displaces someone "could have had a vacancy" if one that suits them is left unused, is
  given to their junior, or would be theirs under the contract.
- If it isn't known where a kept junior will work, a senior who is laid off gets `junior_kept` only if
  the contract would lay that junior off. The senior has to be qualified for the position that the
  junior held, or have every credential that the junior has.
- Layoffs may be entered in any order, and are shown earliest first. One may begin the day after
  another ends, and then has its own `recall_until` and its own `declined`.
- `recall_until` goes by the layoff's first day and the contract as it is now, even if a `last_day` or
  `leaves_on` will end the right sooner. One that would fall after 9999-12-31 is shown as that day.
- A declined vacancy stays in the teacher's standing, and they can still be hired for it.
- If a senior with a recall right is hired for a vacancy that they declined, or lack a credential for,
  that alone gives a junior who can claim it no grievance. The senior gets `missing_credential` if they
  lack one.
- Each teacher for whom room could be made gets `recall_passed_over`, even if there's room for only one
  of them.
- A hire needs an explicit `"teacher": null` for an outsider. Without `teacher` it gets 400.
- A position that only the proposal itself would empty isn't a vacancy for its hires.
- A hire's position that's also cut or reassigned to is `position_listed_twice`, and its teacher who
  is also laid off or reassigned is `teacher_listed_twice`.
