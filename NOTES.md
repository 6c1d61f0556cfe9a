# Notes

## Open questions
SPEC.md leaves these open. Each has the answer that the service uses today.

- **Whom does a teacher displace, if there's a choice?** The least senior colleague whose position
  they're qualified for. Teachers' own preferences aren't recorded.
- **Which vacancy does a teacher get, if there's a choice?** The first by its code, but they're moved
  to another suitable vacancy if that makes room for a colleague. So seniority gives a right to a
  vacancy, and not to a particular one.
- **What if the tie breakers leave a tie?** The teachers share a rank, and neither can displace the
  other. Where one has to go first, the lower employee number is favored, and the review reports
  the tie so that a person can settle it.
- **What makes a vacancy suitable?** Only that the teacher holds every credential it requires.
  Distance, hours and pay aren't considered.
- **Do part-time work, summers and leave count?** Every calendar day of an appointment counts in
  full. To leave out unpaid leave, enter the appointments on either side of it.

## Rules that must always hold
1. My seniority is the number of whole days that I've served, and no day counts twice.
2. Nobody is displaced or laid off while a vacancy that would have avoided it goes unused.
3. Only someone with more seniority than I have can displace me.
4. Nobody is moved to a position without holding every credential that it requires.
5. I'm not laid off while someone less senior has a position that I could claim.
6. If the district lays me off and the contract would keep me, my representative is told.
7. A member sees only their own standing, a representative sees only their own district, and only
   union staff change the records.
