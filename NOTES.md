# Notes

## Open questions
None.

## Rules that must always hold
1. An answer that's hidden never affects a total, a formula, another question, a stamp or what I
   submit.
2. When a question comes back, my answer to it is just as I left it.
3. Removing an item never moves answers or errors onto another item, now or when I add one later.
4. My form is never complete, and can't be submitted, while a required question that I can see is
   blank.
5. A confirmation stands only for the values that my page showed when I gave it, including those
   that it covers through another.
6. A saved draft brings back my form just as it was, hidden answers included.
7. No total counts an amount of mine by two routes. A formula is an amount of its own.
8. I can't submit while a check fails on a part that I can see. A blank only fails a check that asks
   whether it's answered.
9. An amount that's worked out for me is just what its formula gives, from values that I can see. If
   it can't be worked out, I can't submit.
10. Nothing that I enter can set or change a fact.
11. A copy starts with the answers that I can see in its original.
12. Making, changing or removing a copy never changes my answers in the original, nor the other way
    round.
13. I can't submit while a confirmation that I can see is undone.
14. The demo changes no file of mine but the draft.

## Other rules
- No and zero are answers.
- An answer outside its limits is kept and shown with an error, which stops submission even if the
  question is optional. Conditions, totals and formulas treat it as blank.
- A value that only fails one of the definition's `checks` still counts in conditions, totals and
  formulas. Checks are tried on a repeat with no items, but not on a fact, total or formula that has
  no value.
- A repeat's checks can mention the repeat, but not the parts inside it. A section has no checks.
- A choice needs an option that isn't blank.
- Every comparison with a hidden or blank part is false, even `differs`. Use `none_of` for the
  opposite. A visible repeat with no items is 0, to a comparison and to a formula.
- A condition that can never hold is accepted, unless it compares a choice with an unknown option
  or asks whether a confirmation is no.
- A total of nothing is 0. One that doesn't fit in 64 bits is an error, and has no value.
- A total leaves out a formula or a fact that has no value. That part's own error stops submission.
- A formula that needs another formula names that one, and not what that one needs.
- A required repeat needs one item. Any other limit on their number is written as a check.
- A hidden question can't be edited.
- An optional question is next until it's answered or skipped, so a complete form can still have a
  next question. Anything that's stored for it counts, including blank text, a repeat whose last
  item was removed, and what the person gave it when it was a part of another kind.
- `next` leads only to blanks, so a form can have errors and no next question. It passes over an
  optional blank that was skipped, even if that fails a check.
- Skipping erases an answer, or withdraws a confirmation. A repeat that has items can't be skipped.
- Hiding or showing an answer that a confirmation covers undoes it, since what would be submitted
  has changed. Showing a blank question doesn't.
- Another confirmation's stamp, another item's, and text that's no stamp are refused as out of date.
  Any other reason to refuse comes first.
- A confirmation comes back when the change that undid it is taken back, and so does its stamp.
- An undone confirmation is blank. It's asked next even if it's optional.
- A submission has the facts, the totals, the formulas, the standing confirmations and each repeat's
  list of items, as well as the answers.
- Removing an item can't be undone. Its values stay in a confirmation's copy until that's given
  again or withdrawn, and are never shown or submitted.
- A confirmation that was given in an item, whether it stands or is undone, is still to be asked in
  a copy, even if it covers nothing in its item. An answer that's only shown once it's given is
  copied, and is hidden until then.
- In a copy, an item and all that's inside it take their ids before the next item does. The items of
  a hidden repeat aren't copied, and take no ids.
- A blank that's no longer asked is skipped in a copy, whatever the original has stored for it.
- A question that used to be a repeat, and shows its old list of items as an error, is still to be
  asked in a copy. Two items can't share that list, by rules 6 and 12.
- A draft can be resumed under a changed definition, and is matched to it by name. An answer whose
  question has gone stays hidden, and one of the wrong kind is an error or a blank. The library
  doesn't see wording, so rename a confirmation to have everyone give it again.
- A draft keeps facts apart from answers. If a question becomes a fact or the reverse, neither value
  is read as the other or saved over it, so each comes back if the definition does.
- A fact has to be shown by `"always"` itself, and not by another condition that always holds. Its
  `required_when` may be `"never"`, which is the same as leaving it out.
- A confirmation in a saved draft stands if the values that it covers now are the ones that were
  confirmed. So it's undone if its copy has text that now counts as blank, or lacks a value that it
  covers through another confirmation.
- Item ids are new within one line of drafts. Going back to an older draft gives out the later ids
  again.
- The demo's declaration covers every part before it but `today`.
- The demo saves through a symbolic link, and keeps the draft's permissions. It doesn't keep the
  file's owner, group or hard links.
- The demo writes a save to a new file beside the draft, `DRAFT.PID.new`, and then renames it. If
  that name is taken, it uses `DRAFT.PID.1.new`, and so on. It never removes one that an earlier run
  left behind.
