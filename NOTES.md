# Notes

## Open questions
- **Does "the minutes each dish was out" mean out of stock, or out on the counter?** The report
  gives both.
- **How do corrections enter the balance?** Here a correction amends one batch's figures, so made =
  served + discarded + remaining holds with no fourth term. Each correction is also kept in a list
  of its own, with the figures before and after.
- **Does the caterer need several sites in one service?** Here a service is one cafeteria, with one
  lunch at a time and one pan for each dish.

## Rules that must always hold
1. Portions already cooking are counted before another refill is ordered.
2. A batch past its holding time never counts as available.
3. For every dish, portions made equal portions served, discarded and remaining.
4. Every correction is recorded separately, and that record is never changed.
5. A job goes to one cook, and the service never withdraws or resizes it once it's started.
6. No refill is ordered that couldn't be ready before closing.
7. Only staff see anything, and only managers change dishes, lunches and accounts.
