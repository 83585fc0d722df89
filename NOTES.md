# Notes

## Open questions
SPEC.md leaves these open. Each has the answer that the program gives today.

- **What if every link in a circle is impossible to guess?** No assumption can open it, so its
  tasks are to be worked out together, and the plan says so. No link between two of them is assumed.
- **Is one strong link a better assumption than several weak ones?** No. The program looks for the
  fewest strong assumptions, then the fewest medium ones, then the fewest weak ones. A strong link
  is suggested when a circle has nothing weaker that can be guessed.
- **How far does a wrong assumption spread?** To the task that made it, and to every task that uses
  that one's real results, directly or indirectly. A task that only *assumed* one of those results
  is listed apart, as one whose assumption has to be checked again.

## Rules that must always hold
1. Two tasks share a box exactly when each depends on the other, directly or indirectly.
2. Reordering never changes who depends on whom.
3. A link that I marked as impossible to guess is never proposed as an assumption.
4. I can follow the working order: whatever a task needs is done earlier, or is assumed, or is
   worked out together with it.
5. I'm never asked to assume a link needlessly, or when weaker ones would do.
6. When an assumption proves wrong, no task that was built on it is missing from its list.
7. My marks aren't lost, and neither are the ones that someone else saved in the file.
