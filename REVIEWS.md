# Reviews

## January 8, 2027, at 5c159f9

The built page was driven in Chromium with real keys and clicks. Below, today is March 1, 2027.

- On 45 random boards, with circles, wires and holidays, 315 closings and corrections were tried
  through the forms. What was accepted and saved, the dates, payments and troubles, and 231 deals'
  limits all agreed with a separate model.
- Also tried: odd sums, dates and names, dragging, Undo and Redo, two tabs, backups that are cut
  short or break a rule, full storage, four time zones, a phone's width, and the year 2199.
- A what-if on 600 deals takes about a second. Saving took 20 s only with one chain of 150.

### Bugs, worst first

**1. One extra space lets a sale pay twice, and the page shows the two entries alike.**

- *Input:* Ann Lee sells 1 Elm Street on March 1 for $400,000, with a payoff of $280,000. It's
  linked to her purchase of 2 Oak Road, for which she needs $200,000, so she's $80,000.00 short. Add
  the same sale again with two spaces after the "1", mark it financed, and press "Link them". Close
  both entries, and then the purchase.
- *Right:* The second entry is refused, as "1 ELM STREET " is. SPEC.md says that the same proceeds
  are never spent twice. README.md excuses another spelling, but here no word is spelled
  differently, and the page doesn't draw the extra space.
- *Seen:* There's no refusal or warning, and the shortfall goes. The closing dialog lists "Spends
  $120,000.00 from 1 Elm Street" and "Spends $80,000.00 from 1 Elm Street", and records both. That's
  $200,000 from a sale that left $120,000.

**2. Undo takes back a saved correction, unseen, when the last change was to the what-if.**

- *Input:* On the sample, suppose a cut of $5,000 on 14 Alder Lane, and that 12 Canal Walk falls
  through. Correct the payoff of 7 Foundry Loft to 200,000, and press Done. Turn "…falls through"
  off again, and press Undo.
- *Right:* The correction stays, since README.md says that Undo takes "the latest change or
  what-if". It does stay if the last step is to type another cut instead.
- *Seen:* The saved payoff goes back to $198,420.18, and the what-if stays. There's no message, the
  board and the what-if's bar read just as before, and Redo is disabled. After "Keep changes" it's
  still disabled, so the correction is lost.

**3. "Keep editing" empties a date that's being changed, and saving then erases it.**

- *Input:* On the sample, edit 220 Harbor View. In its Deadline of 03/16/2027, delete the day with
  Backspace. Press Escape, click "Keep editing", and then "Save deal".
- *Right:* The field still has 03/dd/2027, and the form won't save until it's finished. That's what
  happens without the question, or if it's declined with Escape. "Keep editing" is the choice that
  shouldn't discard anything.
- *Seen:* The whole field is emptied, and the deal is saved with no deadline. The same goes for
  "Buyer's lease or lodging ends". On another board, that removed "6 days past the deadline" or
  "Nowhere to stay for 15 nights" from the list. Typing 04/31 or the year 27 over a date also gets
  it emptied. Half a date in a field that began empty is kept.

**4. Two mistakes in a form get the wrong message, or none.** Nothing wrong is saved.

- Type 02/25/27 as a correction's day. It should get "Enter a date in 2000 or later.", as 1999 does.
  It gets "Enter today's date or an earlier one.", though the browser asks for the full year on
  saving.
- Add a deal whose "Sale price" is one space. It should be asked for, as an empty one is. "Save
  deal" does nothing, and no field is marked.

### For the owner to decide

Each of these was seen. All but the first two are limits that README.md names.

1. **With storage full, the warning comes only once.** After it's dismissed, a correction says "The
   closing is corrected." with no warning, and a reload loses it. Should each failed save say so?
2. **A correction can have the wrong year.** February 26, 2026, for a deal agreed for February 24,
   2027, is saved with no question. Should a day that far off be queried?
3. **A true payoff can be refused.** A sale left $120,000, and a closed purchase spent all of it and
   $30,000 of a second sale's $120,000. A payoff that's one cent higher is refused, though the
   second sale could cover it. The purchase has to be reopened, which is what Correct was meant to
   spare. Should a correction share the payments out again?
4. **An older closing has no agreed day,** so correcting it to February 25 also makes it reopen as
   "Agreed for Feb 25". Should it keep the day that reopening would have given before?
5. **Spelling still hides trouble.** "1 Elm St" beside "1 Elm Street" hides a shortfall of $80,000,
   and "O'Lee" with a curly apostrophe is another seller. A sale that's been cleared can be entered
   again. A second "The Smiths", or "3 Fir Ln" against "3 Fir Lane", hides 20 nights with no home.
   Should near matches get a warning?
6. **The list can say "Everyone has the money, the time and somewhere to stay" when they don't.** It
   does for a seller who has 20 nights between a sale and a purchase that aren't linked. It also
   does once a collapse is kept, when "Can no longer buy" goes. Should either be listed?
7. **The order of links can make a buyer short.** One was $100,000 short behind a stalled purchase,
   and one $80,000 short behind a buyer who had a second sale to draw on. Should the page say why?
8. **A shortfall moves no date.** A cut that leaves a buyer $30,000 short shows no missed deadline
   or gap, though they can't close. And "A delay would hurt nobody" shows for a deadline 400 days
   off. Are those still wanted?
9. **A saved board that can't be read is set aside where the page can't open it.** The warning goes
   at the first change to the sample. Should the page offer it as a download?

## January 8, 2027, at 0e868c4

A second look at the same code, so the bugs and questions above are still open, and aren't repeated.
The built page was driven in Chromium. Below, today is March 1, 2027, unless another day is given.

- About 4,100 random clicks, drags and keys gave no crash. In 84 checks the page matched a fresh
  load of the saved board, and 62 kept what-ifs left the totals and troubles that they had shown.
- Also tried: leaving a field without Enter, Redo, double clicks and taps at seven screen sizes, a
  drag by touch, the sale picker, sorting and searching the order, seven locales, blocked storage,
  pasted text, and backups with odd names, the largest sums or a byte-order mark.
- A board of 3,000 deals, 60 of them open, loads or saves in about 2 s. Going back to Chains took
  under 5 s.

### Bugs, worst first

**1. A price cut that's just been typed is dropped when another deal's date is dragged.**

- *Input:* On the sample, with 14 Alder Lane under "What if", type 30000 as its price cut. Without
  pressing Enter or Tab, drag 12 Canal Walk's date to March 12.
- *Right:* Both are supposed, since README.md says "You can combine several". The Bergstroms are
  $23,730.65 short, and the bar says "1 household worse off". That's what happens after Enter. The
  cut is also kept if the date that's dragged is 14 Alder Lane's own, or if the next deal is chosen
  from the list.
- *Seen:* The bar says "1 closing moves · Nobody is worse off", and the Bergstroms' shortfall isn't
  listed. The cut's field is empty on going back to it. The only sign is that the bar's small print
  has no cut. A click or a tap on the other date drops it too.

**2. Redo, straight after undoing a what-if, saves an older change that had been taken back.**

- *Input:* On the sample, remove 5 Larkspur Hill, and press Undo. Later, drag 14 Alder Lane to March
  15. Press Undo, which drops the what-if, and then Redo.
- *Right:* Redo brings back the what-if that Undo just took, or else is disabled, as it was while
  the what-if stood. Undo and then Redo shouldn't change the saved board.
- *Seen:* The what-if stays gone, and 5 Larkspur Hill and its two links are removed again, with no
  message. The list then says "Everyone has the money, the time and somewhere to stay". Another Undo
  is the only way back, and a reload ends that. If what was taken back is a correction of 7 Foundry
  Loft's payoff to 200,000, that's saved again and the board reads just as before, so Redo seems to
  have done nothing.

**3. Just after the computer wakes, a closing is offered and saved on the day it went to sleep.**

- *Input:* Leave the sample open on Friday, March 5, and wake on Monday, March 8. Within a minute,
  press "Closed" on 14 Alder Lane, and then "Close the deal". The sleep was imitated by moving the
  page's clock on 64 hours without its timers.
- *Right:* "Day it closed" opens on March 8, and March 8 is accepted.
- *Seen:* It opens on March 5, and typing March 8 gets "Enter today's date or an earlier one." The
  page catches up within a minute, but the open form keeps March 5, and the deal is saved as "Closed
  on Mar 5".

**More of the first review's bug 1.** A sale is also accepted twice if its address is pasted with a
no-break space, a zero-width space or text-direction marks, none of which can be seen. So a cure for
doubled spaces alone wouldn't be enough.

### For the owner to decide

Each of these was seen. The last three are limits that README.md names.

1. **Linking someone else's sale can hide a gap.** Ann's lease ends on March 5, and she buys on
   March 19, so she has 14 nights with nowhere to stay. Link her father's sale of March 19 for the
   cash, and the line goes, because "Lives there" starts ticked. Should it start unticked when the
   seller isn't the buyer?
2. **A card can show one price and close at another.** With a cut of $30,000 supposed, 14 Alder
   Lane's card in Stages says $459,000.00. Dragging it to Closed records $489,000.00, and the cut
   and the shortfall that it caused both go. The dialog names no price, and Correct can't change
   one. Should it say that the what-if is left out, as the details do?
3. **Saving a deal's form ends the what-if about it, with no message.** Drag 220 Harbor View past
   its deadline, and then edit the deadline to see if that helps. The delay goes, and Undo doesn't
   bring it back. It goes even if nothing was changed. A test asks for an edit to end it, but
   README.md doesn't say so. Should it stay, or the page say that it went?
4. **Two more ways lose typing without a word.** Escape drops a new "Up to" or "Days to wire" as it
   closes the details, though Done or a click outside saves it. And an edit form vanishes if another
   tab removes its deal, and comes back without the edits if that's undone. Should either warn?
5. **A seller who brings cash to the table can't close.** A sale for $400,000 with a payoff of
   $405,000 is refused, and there's no field for the seller's own $5,000. It closes only with a
   false payoff or price. Should there be such a field?
6. **Any earlier purchase hides a household's gap.** With a lake lot that Ann bought in June 2026 on
   the board, her 20 nights between two homes aren't listed, and her sale says "A delay would hurt
   nobody". Should a purchase be able to say that it isn't a home?
7. **Removing a purchase that fell through takes its buyer off the list.** Ann still sells her home
   on March 5, but "Nowhere to stay" gives way to "Everyone has the money, the time and somewhere to
   stay". Should Remove warn of that?
