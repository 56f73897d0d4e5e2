# Reviews

## 2027-01-07, at b3ac807
One small bug, in the demo. None was found in the library.

### What was tried
- A Rust caller, against a separate model in Python: about 7,700 random forms and 900,000 edits,
  with 23,000 copies, old stamps, and drafts resumed under other definitions. Every view, submission,
  refusal and new id agreed.
- The years 0 and 9999, dates that don't exist, the ends of 64 bits, and invisible and odd text.
- Definitions with slips in their JSON, drafts cut at every byte, and formulas up to 20,000 deep.
  What couldn't be read was refused, and nothing crashed.
- 125,000 nested items, 50,000 questions and a 20 MB answer. No call took over 2 s.
- Four threads that share a `Form`, over 60,000 sessions, with no growth in memory.
- The demo with 40 copies at once, half of them through a link; drafts that are empty, cut short or
  piped in; and 100,000 items. README.md's `stet release` command works on a clean clone.

### Bug
1. **The demo shows a draft that's piped in as a new, blank form.** This is minor: nothing is lost,
   and nothing wrong is submitted.
   - Input: any draft with answers, on Linux. For example:

         claim d.json add goods
         claim d.json number cost/1 40000
         cat d.json | claim /dev/stdin show
         claim <(cat d.json) show

   - Right answer: the page that `claim d.json show` prints, with `claimed = 40000`, or else an error
     that the draft can't be read. The draft exists and has answers, so a blank form is a wrong
     answer with no warning. `claim /dev/stdin show < d.json` does show it.
   - What it did: both print `goods = []`, `claimed = 0` and every question blank, and exit
     with 0. With a complete claim piped in, `submit` says "the form has 8 errors".

### For the owner to decide
None of these is counted as a bug, but each was seen, and could hurt someone. NOTES.md or README.md
allows the first five.
1. **A copy can be submitted without an amount that its original shows.** Each item has a `what`, an
   optional confirmation `mine` of it, and a required `cost` that's shown once `mine` is given. Fill
   in a chair at 400, confirm it and copy it. The copy's cost is hidden, the total is 400 and not
   800, and the form is complete. `mine/2` is next, but there's no error and nothing is undone. If
   `mine` is required, submission waits, and the total is 800 once it's given. This bears on the
   open question in NOTES.md. Should a definition be able to show an amount on an optional
   confirmation?
2. **A changed definition can drop an amount without asking again.** Answer a number `goods` with
   900, and resume where `goods` is an optional repeat of costs. The total is 0, the form is
   complete, and there's no next question, so the person is never asked for their items. Should an
   answer of another kind count as having been asked?
3. **After going back to an older draft, an old page can remove the wrong item.** Add item 1, "tv",
   restore the draft from before that, and add "ring", which is also item 1. Removing item 1, as the
   page that showed the tv would, erases the ring. It matters if the service ever restores a backup.
4. **A formula lets a total count an amount twice.** With `cost` 900 and a formula `same` that's just
   `cost`, a total of both is accepted, and is 1800. The ticket for formulas asked for this.
5. **A removed item's text stays in the draft** if a confirmation covered it, until that's given
   again or withdrawn. An earlier ticket chose this. It matters if removal has to erase personal data.
6. **Copying multiplies nested items, and nothing limits that.** 598 copies made 90,000 items and a
   6 MB draft, though checks allowed 20 rooms of 20 goods, since a check only stops submission. With
   three levels, 147 copies made 125,000 items. Each later call goes over them all, so a public
   service needs a limit of its own, and README.md doesn't say so.
7. **`max_length` counts code points,** which only a comment in the code says. Under a limit of 3,
   "éé" with combining accents is too long, and so is one family emoji.
