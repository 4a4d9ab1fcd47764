# Reviews

## January 8, 2027, at 5c159f9

The built page was driven in Chromium with real keys and clicks. Below, today is March 1, 2027.

- On 45 random boards, with circles, wires and holidays, 315 closings and corrections were tried
  through the forms. What was accepted and saved, the dates, payments and troubles, and 231 deals'
  limits all agreed with a separate model.
- Also tried: odd sums, dates and names, dragging, Undo and Redo, two tabs, backups that are cut
  short or break a rule, full storage, four time zones, a phone's width, and the year 2199.
- A what-if on 600 deals takes about a second. Saving took 20 s only with one chain of 150.

### Bugs, worst first

**1. One extra space lets a sale pay twice, and the page shows the two entries alike.**

- *Input:* Ann Lee sells 1 Elm Street on March 1 for $400,000, with a payoff of $280,000. It's
  linked to her purchase of 2 Oak Road, for which she needs $200,000, so she's $80,000.00 short. Add
  the same sale again with two spaces after the "1", mark it financed, and press "Link them". Close
  both entries, and then the purchase.
- *Right:* The second entry is refused, as "1 ELM STREET " is. SPEC.md says that the same proceeds
  are never spent twice. README.md excuses another spelling, but here no word is spelled
  differently, and the page doesn't draw the extra space.
- *Seen:* There's no refusal or warning, and the shortfall goes. The closing dialog lists "Spends
  $120,000.00 from 1 Elm Street" and "Spends $80,000.00 from 1 Elm Street", and records both. That's
  $200,000 from a sale that left $120,000.

**2. Undo takes back a saved correction, unseen, when the last change was to the what-if.**

- *Input:* On the sample, suppose a cut of $5,000 on 14 Alder Lane, and that 12 Canal Walk falls
  through. Correct the payoff of 7 Foundry Loft to 200,000, and press Done. Turn "…falls through"
  off again, and press Undo.
- *Right:* The correction stays, since README.md says that Undo takes "the latest change or
  what-if". It does stay if the last step is to type another cut instead.
- *Seen:* The saved payoff goes back to $198,420.18, and the what-if stays. There's no message, the
  board and the what-if's bar read just as before, and Redo is disabled. After "Keep changes" it's
  still disabled, so the correction is lost.

**3. "Keep editing" empties a date that's being changed, and saving then erases it.**

- *Input:* On the sample, edit 220 Harbor View. In its Deadline of 03/16/2027, delete the day with
  Backspace. Press Escape, click "Keep editing", and then "Save deal".
- *Right:* The field still has 03/dd/2027, and the form won't save until it's finished. That's what
  happens without the question, or if it's declined with Escape. "Keep editing" is the choice that
  shouldn't discard anything.
- *Seen:* The whole field is emptied, and the deal is saved with no deadline. The same goes for
  "Buyer's lease or lodging ends". On another board, that removed "6 days past the deadline" or
  "Nowhere to stay for 15 nights" from the list. Typing 04/31 or the year 27 over a date also gets
  it emptied. Half a date in a field that began empty is kept.

**4. Two mistakes in a form get the wrong message, or none.** Nothing wrong is saved.

- Type 02/25/27 as a correction's day. It should get "Enter a date in 2000 or later.", as 1999 does.
  It gets "Enter today's date or an earlier one.", though the browser asks for the full year on
  saving.
- Add a deal whose "Sale price" is one space. It should be asked for, as an empty one is. "Save
  deal" does nothing, and no field is marked.

### For the owner to decide

Each of these was seen. All but the first two are limits that README.md names.

1. **With storage full, the warning comes only once.** After it's dismissed, a correction says "The
   closing is corrected." with no warning, and a reload loses it. Should each failed save say so?
2. **A correction can have the wrong year.** February 26, 2026, for a deal agreed for February 24,
   2027, is saved with no question. Should a day that far off be queried?
3. **A true payoff can be refused.** A sale left $120,000, and a closed purchase spent all of it and
   $30,000 of a second sale's $120,000. A payoff that's one cent higher is refused, though the
   second sale could cover it. The purchase has to be reopened, which is what Correct was meant to
   spare. Should a correction share the payments out again?
4. **An older closing has no agreed day,** so correcting it to February 25 also makes it reopen as
   "Agreed for Feb 25". Should it keep the day that reopening would have given before?
5. **Spelling still hides trouble.** "1 Elm St" beside "1 Elm Street" hides a shortfall of $80,000,
   and "O'Lee" with a curly apostrophe is another seller. A sale that's been cleared can be entered
   again. A second "The Smiths", or "3 Fir Ln" against "3 Fir Lane", hides 20 nights with no home.
   Should near matches get a warning?
6. **The list can say "Everyone has the money, the time and somewhere to stay" when they don't.** It
   does for a seller who has 20 nights between a sale and a purchase that aren't linked. It also
   does once a collapse is kept, when "Can no longer buy" goes. Should either be listed?
7. **The order of links can make a buyer short.** One was $100,000 short behind a stalled purchase,
   and one $80,000 short behind a buyer who had a second sale to draw on. Should the page say why?
8. **A shortfall moves no date.** A cut that leaves a buyer $30,000 short shows no missed deadline
   or gap, though they can't close. And "A delay would hurt nobody" shows for a deadline 400 days
   off. Are those still wanted?
9. **A saved board that can't be read is set aside where the page can't open it.** The warning goes
   at the first change to the sample. Should the page offer it as a download?
