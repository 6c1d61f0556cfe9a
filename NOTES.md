# Notes

## Open questions
None.

## Rules that must always hold
1. My seniority is the number of whole days that I've served, and no day counts twice. I gain none
   while I'm laid off or once I've left, and I keep what I'd earned.
2. No teacher displaces a colleague, or is laid off, while a vacancy that suits them goes unused.
3. Only someone who has lost their own position, and has more seniority than I have, can displace me.
4. Nobody is moved to a position without holding every credential that it requires.
5. I'm not laid off while someone less senior has a position that I could claim.
6. A teacher who has left displaces nobody, and takes no vacancy.
7. Under a contract with `own_school_first`, I'm not sent to displace someone at another school while
   my own has a junior whose position I could claim. Nor am I sent to a vacancy at another school if I
   could have one at mine without costing anyone a vacancy, or anyone above me their school.
8. If the district lays me off, and either the contract would keep me or a colleague of my own rank is
   kept, my representative is told.
9. A recall displaces nobody, and no junior is offered a vacancy that I can claim while I'm offered
   none.
10. If I'm passed over while I have a recall right, my representative is told. That includes being left
    on layoff while hired colleagues could make room for me in place of an outsider or my junior.
11. A member sees only their own standing, and can't learn from the service when a colleague plans to
    leave or is due to be laid off. A representative sees only their own district, and only union staff
    change the records.

## Other rules

### Seniority
- Every calendar day of an appointment counts in full, including part-time work, summers and leave. To
  leave out unpaid leave, enter the appointments on either side of it.
- Teachers whom the tie breakers leave tied share a rank, and neither can displace the other. Where one
  has to go first, the first by employee number is favored.
- A tie stands, whatever tie breakers follow, if one of the teachers lacks the lottery number or hire
  date that would decide it. So one missing number ties everyone who was level with that teacher, even
  those who have numbers, and even if that teacher has no position.

### Placing teachers
- Distance, hours, pay and teachers' own preferences aren't considered.
- Seniority gives a right to a vacancy, and not to a particular one. Once anyone has to make way, a
  teacher's needn't be the first by code, but the same records always give the same answer.
- The least senior junior is displaced even if displacing someone else would end the chain at a vacancy
  and save a job, or would keep a senior in work in place of a junior.
- Under `own_school_first`, one senior stays at their school even if that sends several juniors from
  theirs.
- A teacher who lacks a credential for their own position keeps it. Only a move needs credentials.

### Reviews
- A placement that differs from the service's, but breaks no rule, raises a grievance only if it lays
  off someone whom the service's outcome keeps, or has someone displace a colleague when that outcome
  gives them a vacancy.
- With a bare layoff list, a teacher who is kept is presumed to stay in their position, unless it's cut
  or the contract moves them to make way for someone who is also kept.
- If it isn't known where a kept junior will work, a senior who is laid off gets `junior_kept` only if
  the contract would lay that junior off. The senior has to be qualified for the position that the
  junior held, or have every credential that the junior has.
- A teacher who displaces someone "could have had a vacancy" if one that suits them is left unused, is
  given to their junior, or would be theirs under the contract.
- Reviews and grievances are numbered across all districts, so a gap shows how many were made elsewhere,
  though not where or about whom.
- Representatives receive grievances by reading their district's list. No mail is sent.

### Layoffs and hires
- Layoffs may be entered in any order, and are shown earliest first. One may begin the day after another
  ends, and then has its own `recall_until` and its own `declined`.
- `recall_until` goes by the contract as it is now, and is shown even if a `last_day` or `leaves_on` will
  end the right sooner. One that would fall after 9999-12-31 is shown as that day.
- A declined vacancy stays in the teacher's standing, and they can still be hired for it.
- If a senior with a recall right is hired for a vacancy that they declined, or lack a credential for,
  that alone gives a junior who can claim it no grievance.
- A hire without `teacher` gets 400.
- A position that only the proposal itself would empty isn't a vacancy for its hires.
- A hire's position that's also cut or reassigned to is `position_listed_twice`, and its teacher who is
  also laid off or reassigned is `teacher_listed_twice`.

### Records and accounts
- If several appointments conflict with `leaves_on` or an open layoff, the refusal names the first that
  was sent.
- A teacher can't be removed while a position names them as its holder, even if they've left or are laid
  off. They keep their account after leaving, and it's removed with their record.
- A teacher has at most one account. A second is refused with 409, as is one for a district or a teacher
  that doesn't exist.
- Once a token is replaced or its account removed, it's refused even for a request that's still arriving,
  or a review that's still being worked out.
- A credential can be renamed in the catalog, but not removed.
