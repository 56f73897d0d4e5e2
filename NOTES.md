# Notes

## Open questions
The spec is silent on these, so each has been decided for now.

- **Does a confirmation come back if the change that undid it is taken back?** It does. It stands
  exactly while the answers that it covers are the ones that were confirmed, so what's submitted
  is always what the person agreed to. If any touch should need a new tick, this has to change.
- **Is an optional question ever "the next unanswered question"?** It is, until it has been
  answered or skipped. So a form can be complete and still have a next question.
- **May a hidden question be edited?** No. The edit is refused, since it most likely comes from a
  page that's out of date.

## Rules that must always hold
1. An answer that's hidden never affects a total, another question or what I submit.
2. When a question comes back, my answer to it is just as I left it.
3. Removing an item never moves answers or errors onto another item, now or when I add one later.
4. My form is never complete, and can't be submitted, while a required question that I can see is
   blank.
5. I'm never taken to have confirmed answers other than the ones that I confirmed.
6. A saved draft brings back my form just as it was, hidden answers included.
