# Notes

## Rules that must always hold
1. An answer that's hidden never affects a total, a formula, another question, a stamp or what I
   submit.
2. When a question comes back, my answer to it is just as I left it.
3. Removing an item never moves answers or errors onto another item, now or when I add one later.
4. My form is never complete, and can't be submitted, while a part that I can see is required and
   blank, fails a check, is a formula that can't be worked out, or is a confirmation that's undone.
   A blank question or confirmation only fails a check that asks whether it's answered.
5. A confirmation stands only for the values that my page showed when I gave it, including those
   that it covers through another.
6. A saved draft brings back my form just as it was, hidden answers included.
7. No total counts an amount of mine by two routes. A formula is an amount of its own.
8. An amount that's worked out for me is just what its formula gives, from values that I can see.
9. Nothing that I enter can set or change a fact.
10. A copy starts with the answers that I can see in its original. Making, changing or removing it
    never changes my answers in the original, nor the other way round.
11. The demo changes no file of mine but the draft.

## Other rules
### Definitions
- A choice needs an option that isn't blank.
- A repeat's checks can mention the repeat, but not the parts inside it. A section has no checks.
- A condition that can never hold is accepted, unless it compares a choice with an unknown option
  or asks whether a confirmation is no.
- A fact has to be shown by `"always"` itself, and not by another condition that always holds. Its
  `required_when` may be `"never"`, which is the same as leaving it out.

### Values
- No and zero are answers, and a total of nothing is 0.
- An answer outside its limits is kept, and is shown with an error even if the question is optional.
- A value that only fails one of the definition's `checks` still counts in conditions, totals and
  formulas.
- A hidden part is blank to a condition, so every comparison with it is false, even `differs`. Use
  `none_of` for the opposite.
- A visible repeat with no items is 0 to a comparison and to a formula, and all its checks are
  tried. A required repeat needs one item. Any other limit on their number is written as a check.
- A formula that needs another formula names that one, and not what that one needs.
- The values in a submission include the totals, the standing confirmations and each repeat's list
  of items.

### Skipping, and what's next
- Skipping erases an answer, or withdraws a confirmation. A repeat that has items can't be skipped.
- Anything that's stored for an optional blank keeps it from being `next`, even if it fails a check.
  That includes blank text, a repeat whose last item was removed, and what the person gave it when
  it was a part of another kind. In a copy, such a blank is skipped, whatever its original stores.
- A complete form can have a next question, and a form with errors can have none.

### Confirmations
- Hiding or showing an answer that a confirmation covers undoes it, since what would be submitted
  has changed. Showing a blank question doesn't.
- Another confirmation's stamp, another item's, and text that's no stamp are refused as out of date.
  Any other reason to refuse comes first.
- Removing an item can't be taken back. Its values stay in a confirmation's snapshot until that
  confirmation is given again or withdrawn, and are never shown or submitted.

### Drafts
- A draft can be resumed under a changed definition, and is matched to it by name. An answer whose
  question has gone stays hidden, and one of the wrong kind is an error or a blank. The library
  doesn't see wording, so rename a confirmation to have everyone give it again.
- A draft keeps facts apart from answers. If a question becomes a fact or the reverse, neither value
  is read as the other or saved over it, so each comes back if the definition does.
- A saved confirmation is undone if its snapshot has text that now counts as blank, or lacks a value
  that it now covers, even through another confirmation.
- Going back to an older draft gives out the later item ids again.

### The demo
- Its declaration covers every part before it but `today`.
- It saves through a symbolic link, and keeps the draft's permissions. It doesn't keep the file's
  owner, group or hard links.
- It writes a save to a new file beside the draft, `DRAFT.PID.new`, and then renames it. If that
  name is taken, it uses `DRAFT.PID.1.new`, and so on. It never removes one that an earlier run left
  behind.
