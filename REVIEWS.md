# Reviews

## January 8, 2027, at 36cc2d7

I read the code and drove the page in Chromium. Below, today is Monday, March 1, 2027, and dates are in 2027 unless they say otherwise. The school is the tests' small one, unless another is named.

These gave right answers: the week's file against the sample's headings on seven dates; that file on a Saturday, at the end of 2099, and with a line break, markup or an emoji in a name; typed and pasted dates in nine forms, and in British English; copying the whole table and pasting it back; a paste across seven rooms; bad numbers for a room's places; shortcuts in a form; double clicks on the headings; full storage overnight; a backup that was cut short, and a whole one; and 400 children. I didn't try another browser, a real phone or a spreadsheet.

### Bugs, worst first

**1. With an opening selected, "Fits from" can put another child in the bar, so the next click enrolls or holds back the wrong one.**

- Input: in the sample school, set the table to Mar 22, select Toddlers on Tuesday, and click Sam Adeyemi. Click "Fits from Mar 27, 2028", and then the bar's main button.
- Right answer: the bar stays on Sam, and offers "Enroll from Mar 27, 2028", as it does with no opening selected. The link is advice about Sam, and she chose nobody else.
- What it did: Sam's row went, and with no message the bar changed to Lucia Ortega. The click gave "Lucia Ortega stays in Preschool through Aug 23, 2028." Of the 10 such links that I followed on five dates in the sample, 8 changed the child.
- It can also give the place to another family. Take the small school's rooms with just Ada, Cy and Ed enrolled, and two waiting: Hal (born Jul 1, 2024, Tue and Wed) and Zoe (born Jan 1, 2026, Tue). Select Toddlers on Tuesday, click Hal, and click "Fits from Jul 5, 2027". The button reads "Enroll from Jul 5, 2027", as she expects, but it enrolls Zoe, and Hal is still waiting.

**2. A question or a form that names one child can change a different one, if another tab has changed the roster meanwhile.**

- Input: open two tabs. In the second, add Jo. In the first, select Jo and click "Remove from the roster". While "Remove Jo?" is showing, click Undo in the second tab, and add Kit. Then click "Remove" in the first.
- Right answer: Kit stays, since she only agreed to remove Jo, who has already gone.
- What it did: it removed Kit, with no message. Undo was then disabled in the tab that had added Kit.
- The same happens if the second tab loads the sample school. "Remove Cy?" then removed Luca Ferrari, and "Change Bo's days" saved Bo's time away for Imani Okafor.

**3. A time away gets the wrong dates, or isn't listed as one, if the child comes back on other weekdays.**

- Input: with "Change days…", make Ed (Mon, Wed and Fri) away from Jul 1 through Aug 13. The bar reads "Away from Jul 2 through Aug 13, 2027". Then give him Mon and Tue from Aug 16, for good.
- Right answer: that line stays, since he misses the same visits. README.md says that a summer away is one line, "from the first visit missed through the last", and that removing it brings the child back.
- What it did: the line became "Away from Jul 5 through Aug 9, 2027", beside "Drops Fridays from Jul 2" and "Drops Wednesdays from Jul 7". Removing it gave him only his Mondays back. With Tue and Thu from Aug 16, no line said that he was away. The headcounts agreed with the lines that were listed.

### For the owner to decide

Each of these follows README.md, and I saw it happen.

- **A time away doesn't hold against a later edit.** Make Ed away from Jul 1 through Aug 13, and then turn on his Tuesday with the table on today. With no message, he's counted on those Tuesdays, and the teachers' file for Jul 19 has `Toddlers,Ed,,x,,,`. Likewise, turn off Cy's Friday after planning the same time away, and the Fridays come back from Aug 20. Only the bar's lines show either.
- **The teachers' file leaves out a room's children while its opening is selected,** and nothing says so. At Mar 11, with Toddlers on Tuesday selected, it lists only Ada there, above `Toddlers,Heads,2,2,3,1,2`. She didn't fold the room herself.
- **A folded room leaves out a child who moves in on the table's own date.** With Toddlers folded, the file for Mar 12 lists Ada, who moves on Mar 15, and the file for Mar 15 doesn't. The ticket adds a child who moves in "during those five days".
- **A typed move-up date reaches back without asking.** With the table on Jun 7, type Jan 10, 2027 for Cy's Jan 10, 2028. He's taken out of today's Toddlers counts, with no question and no message.
- **A chosen room drops a date that was set by hand, and doesn't say so.** Type Mar 6, 2028 for Cy's move, choose Pre-K, and choose Toddlers again. His move is now Jan 10, 2028.
- **An opening can offer a place that lasts only a week.** At Mar 8, Toddlers on Tuesday is "free before Dec 14, 2027", and lists Hal with an Enroll button. He also wants Wednesdays, which he overflows on Mar 17. The row's button says so only after saving.
- **A child who's away today goes back on the waiting list with no weekdays,** and so fits no opening. The question names the time away, but not that.

## January 8, 2027, a second look, at 13aa658

I drove the released page in Chromium, by mouse, keys and emulated touch, where the review above didn't look. Today and the school are as they are there, and I didn't retry its bugs.

These gave right answers: three far-apart time zones; typing a date in eight browser languages; typing in the date control; a half-typed "Through" and a five-digit year; pastes that are ragged, too long or made inside a cell's editor; double clicks on the forms' buttons and the menu at three widths; clicks on the map; ten rooms; and replacing the roster twice and undoing both. I didn't try another browser or a real phone.

### Bugs, worst first

**1. If an open edit moves its row, clicking another child selects a different one, who then gets the next edit.**

- Input: in the sample school, click "Moves up" to sort. Click Theo Marsh's move-up date and type `7/5/2027`. Without pressing Enter, click Imani Okafor's move-up date, type `6/14/2027`, and press Enter.
- Right answer: Imani moves on Jun 14, since that's the cell that she clicked. Pressing Enter after Theo's date does go to Imani.
- What it did: it saved Jun 14 for Luca Ferrari, with no message. Imani still moves on May 31.
- It needs no sort. Choose Toddlers in Ezra Feldman's Room cell, click Imani's name, and click "Hold back a month". That gave "Luca Ferrari stays in Infants through Jul 27, 2027." A new name that sorts elsewhere also puts the cursor on the wrong child.

**2. Typing a room's name in a Room cell can put the child in another room.**

- Input: in the sample school, click Theo Marsh's Room cell once, type `Pre-K`, and press Enter.
- Right answer: Pre-K. README.md says that "Enter or typing edits", and the same letters give Pre-K if she presses Enter first.
- What it did: it saved Preschool. Typed for Eli Rosen, who's already in Pre-K, it moved the child down to Preschool until Apr 1. The only message in each case was that Preschool overflows.
- The names needn't start alike. With the small school's rooms named Ducklings, Robins and Owls, typing `Robins` for Ada put her in Owls, with no message.

**3. On a touch screen, tapping another child's row throws away an open edit.**

- Input: at 390 by 800, tap Cy's name twice, add `rus`, and tap Di's name.
- Right answer: Cy is now Cyrus, as he is after the same steps with a mouse, or after a tap on his own row, the title or the bar.
- What it did: he's still Cy, and the line under the table says "“Cyrus” wasn't kept." At a tablet's size, a chosen room and a typed move-up date were lost in the same way.

**4. Two times away with only a few days between them are listed with the wrong dates.** This is like bug 3 above, but the child's weekdays never change.

- Input: make Cy away from Jul 1 through Jul 30, and again from Aug 4 through Aug 27.
- Right answer: those two lines. README.md says that a time away reads "from the first visit missed through the last".
- What it did: it listed "Away from Jul 5 through Jul 27", "Away from Aug 9 through Aug 24" and "Drops Wed, Thu, and Fri from Jul 1 through Aug 27".
- With Mar 8 through 12 and Mar 17 through 19, the only "Away" line is Mar 8 through 9. Removing it left him away on Mar 10 to 12.

**5. The table says that it changed cells when it changed none.**

- Input: click Cy's move-up date, and paste the three lines `6/7/2027`, `4/5/2027` and `8/2/2026`.
- Right answer: the last date is refused, so nothing is saved, and the page says only that.
- What it did: nothing was saved, but the line under the table read "Changed 3 cells". The refusal's message went after a few seconds, and that line stayed. It also reads "Changed 1 cell" after she cancels "Move Di to a younger room?" for a pasted room.

### For the owner to decide

- **A move-up date with no year is taken as this year's, even if that's past.** Cy moves on Jan 10, 2028. Typing `Feb 7` there saves Feb 7, 2027, and he's counted in Pre-K today, with no question or message.
- **A wrong year in a last day or a start takes a child out of every count, with no message.** In the sample, a last day of Jun 30, 2026 for Anika Rao does so, and so does a start in 2037 for the small school's Cy. A birthday that does this gets a warning.
- **While the saved roster can't be read, "Download a backup" gives the sample school,** under a real backup's name, `roster-2027-03-01.json`. The warning says that the table is the sample, but nothing in the file or its name does.
- **A fold can pass to another room.** Fold Toddlers, and add a room for children up to 10 months. Infants is now the folded one, and the teachers' file leaves out a folded room's children.
