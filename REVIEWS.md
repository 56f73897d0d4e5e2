# Reviews

## 2027-01-07, at b3ac807
One small bug, in the demo. None was found in the library.

### What was tried
- A Rust caller, against a separate model in Python: about 7,700 random forms and 900,000 edits,
  with 23,000 copies, old stamps, and drafts resumed under other definitions. Every view, submission,
  refusal and new id agreed.
- The years 0 and 9999, dates that don't exist, the ends of 64 bits, and invisible and odd text.
- Definitions with slips in their JSON, drafts cut at every byte, and formulas up to 20,000 deep.
  What couldn't be read was refused, and nothing crashed.
- 125,000 nested items, 50,000 questions and a 20 MB answer. No call took over 2 s.
- Four threads that share a `Form`, over 60,000 sessions, with no growth in memory.
- The demo with 40 copies at once, half of them through a link; drafts that are empty, cut short or
  piped in; and 100,000 items. README.md's `stet release` command works on a clean clone.

### Bug
1. **The demo shows a draft that's piped in as a new, blank form.** This is minor: nothing is lost,
   and nothing wrong is submitted.
   - Input: any draft with answers, on Linux. For example:

         claim d.json add goods
         claim d.json number cost/1 40000
         cat d.json | claim /dev/stdin show
         claim <(cat d.json) show

   - Right answer: the page that `claim d.json show` prints, with `claimed = 40000`, or else an error
     that the draft can't be read. The draft exists and has answers, so a blank form is a wrong
     answer with no warning. `claim /dev/stdin show < d.json` does show it.
   - What it did: both print `goods = []`, `claimed = 0` and every question blank, and exit
     with 0. With a complete claim piped in, `submit` says "the form has 8 errors".

### For the owner to decide
None of these is counted as a bug, but each was seen, and could hurt someone. NOTES.md or README.md
allows the first five.
1. **A copy can be submitted without an amount that its original shows.** Each item has a `what`, an
   optional confirmation `mine` of it, and a required `cost` that's shown once `mine` is given. Fill
   in a chair at 400, confirm it and copy it. The copy's cost is hidden, the total is 400 and not
   800, and the form is complete. `mine/2` is next, but there's no error and nothing is undone. If
   `mine` is required, submission waits, and the total is 800 once it's given. This bears on the
   open question in NOTES.md. Should a definition be able to show an amount on an optional
   confirmation?
2. **A changed definition can drop an amount without asking again.** Answer a number `goods` with
   900, and resume where `goods` is an optional repeat of costs. The total is 0, the form is
   complete, and there's no next question, so the person is never asked for their items. Should an
   answer of another kind count as having been asked?
3. **After going back to an older draft, an old page can remove the wrong item.** Add item 1, "tv",
   restore the draft from before that, and add "ring", which is also item 1. Removing item 1, as the
   page that showed the tv would, erases the ring. It matters if the service ever restores a backup.
4. **A formula lets a total count an amount twice.** With `cost` 900 and a formula `same` that's just
   `cost`, a total of both is accepted, and is 1800. The ticket for formulas asked for this.
5. **A removed item's text stays in the draft** if a confirmation covered it, until that's given
   again or withdrawn. An earlier ticket chose this. It matters if removal has to erase personal data.
6. **Copying multiplies nested items, and nothing limits that.** 598 copies made 90,000 items and a
   6 MB draft, though checks allowed 20 rooms of 20 goods, since a check only stops submission. With
   three levels, 147 copies made 125,000 items. Each later call goes over them all, so a public
   service needs a limit of its own, and README.md doesn't say so.
7. **`max_length` counts code points,** which only a comment in the code says. Under a limit of 3,
   "éé" with combining accents is too long, and so is one family emoji.

## 2027-01-07, a second review, at 7d91790
Two small bugs, both in the demo. None was found in the library. This looked where the review above
didn't, and doesn't repeat its bug or its points.

### What was tried
- Real upgrades. The library was built at 40ea7d9, ec83ac4 and fa7807f, and 12,600 drafts that those
  wrote for random forms were resumed in today's release. Half were first reordered by another JSON
  writer. Every view and submission agreed, and so did every stamp of the two that have them. Edits
  and views of 50,000 items are as fast as they were. The old demos' drafts open too.
- Life in a service: 50,000 short threads, 3,000 at once, 100,000 live states, states that outlive
  their thread and their `Form`, and 200,000 rounds of edits and refusals on one state. No leak was
  seen. A stack of 128 KiB or a tight memory limit gives an error, and the state survives.
- Definitions passed as `Part` values, up to 100,000 deep, and JSON with repeated keys, nulls and
  extra operands. A rate table of 200 `if`s works, and one of 500 is refused. A 1.1 GB draft resumes.
- Rules that meet: confirmations of confirmations, checks and blanks, replayed stamps, and parts that
  move or change their kind between drafts.
- The demo killed at random in 300 edits, which never damaged the draft; odd paths and links; and
  text in other scripts.

### Bugs
1. **The demo's save can overwrite another file, and make it public.** It takes someone who can put
   a link in the draft's folder and guess the run's process id, so it only matters in a shared one.
   - Input, with a umask of 022:

         claim d.json add goods
         echo precious > other.txt; chmod 600 other.txt
         sh -c 'ln -s other.txt d.json.$$.new; exec claim d.json add goods'

   - Right answer: the edit is saved in d.json, or refused, and other.txt is left alone. The command
     never named that file, and d.json wasn't a link to it.
   - What it did: it exited with 0. other.txt lost its text and holds the draft, its mode went from
     600 to 644, and d.json is now a link to it.
2. **The demo garbles ordinary Thai, Hindi and other text that has combining marks,** both on the
   page that the person confirms and in the submission. The draft has the text intact.
   - Input: `claim d.json add goods`, and then `claim d.json text what/1 เก้าอี้`, which is "chair".
   - Right answer: `what/1 = "เก้าอี้"`, just as `椅子` is printed as it was given. These marks are
     the word's vowels and tones, and the person has to read it to declare that it's right.
   - What it did: it printed `what/1 = "เก\u{e49}าอ\u{e35}\u{e49}"`. With `कुर्सी` in a complete
     claim, `submit` prints `what/1 = "क\u{941}र\u{94d}सी"`.

### For the owner to decide
None of these is counted as a bug, but each was seen, and could hurt someone.
1. **A confirmation of a confirmation can stand for an amount that it was never given for.** `ok`
   covers `cost`, and `final` covers just `ok`. Give both at a cost of 5, and change it to 900, which
   undoes both. Give `ok` again, and `final` comes back by itself, so 900 is submitted with both. The
   stamp for `final` from the page that showed 5 is accepted too. It only covers a yes, so the rules
   allow this, but a final declaration over each section's tick is a natural thing to write. Should
   it also cover what those cover?
2. **Leaving an optional question blank gets round a check.** With a check that fails when `cost` is
   above an optional `valued`, 900 against 100 is stopped. Skip `valued`, and 900 is submitted. A
   check on `email` that fails when neither it nor `phone` is answered is accepted, but can never
   fail, so a form with neither is submitted. A check that only compares facts, such as a deadline,
   is also lost if it's put on a question that's left blank. NOTES.md allows all three, but rule 8
   reads otherwise, and README.md's "Defining a form" doesn't warn of them.
3. **A withdrawn confirmation is given again by a repeat of the old request.** Confirm, withdraw it
   by `skip`, and send the same stamp again, as a browser's retry would. It stands, and the form is
   complete. If withdrawing matters, the service has to refuse repeats itself.
4. **Correcting a typo can drop an amount from a complete form.** This is the first point of the
   review above, but it needs no copy. Confirm `mine`, give a `cost` of 400, and change `what` from
   "chiar" to "chair". `mine` is undone and next, the total is 0, and the form is complete.
5. **A page with a confirmation in each item takes minutes for a large inventory.** Getting all its
   stamps took 2 s with 1,000 items, 19 s with 3,000 and 92 s with 6,000, where the view took 13 ms.
   README.md gives the first of those. Should one call return every stamp? An `any_item` inside
   another, in each item of a third repeat, also took 5 s for a view with just 300 items in each.
6. **A demo run that's killed can leave a copy of the draft behind,** as `d.json.PID.new`. With a
   3 MB draft, 39 of 300 did, and later runs left them there. It matters if removing an item, or
   deleting the draft, has to erase personal data.
