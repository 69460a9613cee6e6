# Reviews

## January 8, 2027, at 1d5c208

I ran the built page in Chromium, and found five bugs. None is in a proved rule, or in comparing by decade.

**Tried, with nothing wrong:**

- 65 random clubs with full dates, ties, returns and notice given. The marked days, and the table by year (its first page) and by decade, agreed with a separate model.
- 65 with rough dates and unknown leavings, in shuffled order. All were accepted, with the right number still here, and the 33 that I downloaded came back with the same figures.
- Odd names through a download, files in other encodings, several files at once, the years 1000 and 9999, half-typed founders' dates, editing and Undo, full storage, a night passing, switching from the table's second page, and a phone's width.
- Clubs of up to 20,000 rows. The longest wait was 11 s, for an island of 10,000 people, half of them with unknown leavings.

### Bugs, worst first

Each import is into a new club.

**1. An import drops returns and leavings that its heading names.**

    Name,Year joined,Year left,Year rejoined
    Ann,1980,1985,1990
    Bo,1980,1995,

- **Right:** the heading is reported, as `Rejoined` is. README.md says that it is if a later title "is about joining or leaving", and SPEC.md that current members never count as departures.
- **Seen:** "Skipping 1 heading" and "Add 2 rows". Ann, who is a member, has left for good in 1985. The island has "No members", and the last founder leaves "In 1995".
- `Came back` and `Joined 2nd time` do the same. A leaving is lost too: under `Name,Joined,Resigned,Retired` or `Name,Joined,,Year left`, the row `Ann,1980,,1985` is "Still here".

**2. A third column that isn't about leaving is imported as leavings.**

    Name,Joined,Elected to committee
    Ann,1980-01-01,1985-01-01
    Bo,1980-01-01,1990-01-01
    Cy,1982-01-01,

- **Right:** the heading is reported, as `Renewed` is. README.md says that it is "if its third title is about anything but leaving". Nobody here has left.
- **Seen:** "Skipping 1 heading" and "Add 3 rows". Ann and Bo leave on the days that they were elected, and the last founder leaves on January 1, 1990, with "Farewell to Bo."
- `Paid up to` and `Subs paid until` do the same, so a club whose members are paid up to 2026-12-31 has "No members".

**3. A German or French browser has its days and months swapped.** With the browser's language set to de-DE alone, or by `tab.set_language("de-DE")`, add a member who joined on `03.04.1987`, and another on `25.04.1987`.

- **Right:** April 3 and April 25. README.md says that the form and the editor read a date "in the browser's own order", and this browser writes April 3 as 3.4.1987.
- **Seen:** the first is saved as March 4, though a hint under the form says so. The second is refused as a date that "can't be read".
- The import starts month first too, so `Anna;03.04.1987;01.10.1995` becomes March 4, 1987 to January 10, 1995, unless the order is changed by hand. It does so in fr-FR and nl-NL as well. en-GB and en-AU are right.

**4. A space more or less doubles someone who rejoins.** Import `A. J. Smith,1980,1985` and `A.J. Smith,1990,`, or the same dates for `山田 太郎` and `山田太郎`.

- **Right:** one founder, who has rejoined and is still here. README.md says that a name is a person "whatever its capitals, spacing and invisible marks". If the owner meant only the kind and number of spaces between words, it's README.md that should change.
- **Seen:** two people, with no notice. One is a founder who left in 1985, and the other is a newcomer of 1990.

**5. "Replace it" erases a club that it didn't ask about.** With a club called Choir open in two tabs, choose "Start a new club" in the first, and leave "Replace Choir?" open. In the second, start a new club and import `,Club name,Oars`, `Bo,1990,` and `Cy,1991,`. Then click "Replace it" in the first.

- **Right:** it's refused, or asks again. README.md says that "a dialog's change is refused if the other tab has since changed what the dialog showed".
- **Seen:** the dialog still says "Replace Choir?", and Oars is erased from both tabs. Undo is disabled in the tab where Oars was entered. The first tab's Undo does bring it back.

### For the owner to decide

I saw each of these, and don't count them as bugs. README.md already gives the first five.

- **One full date can displace the founders.** With Ann, Bo and Cy as `1980,` and `Di,1980-03-01,1981-01-01`, Di is the only founder. The last one leaves on "January 1, 1981", with no sign of doubt, though the other three may have joined first and are still here. Setting the founders' date avoids it, but nothing suggests that.
- **A curve can fall to 0% while some of its people are still here.** The sample's 1990s do, with five still here.
- **Namesakes with the same dates become one person,** which is likelier now that a date can be a year. `John Smith,1980,` twice says only "Skipping 1 row already entered", with no name.
- **With no heading, a date after the third column is dropped without a word,** so `Ann,1980,1985,1990` has left for good.
- **`Zoë` and `Zoe` are two people,** with no notice, as are `İPEK` and `ipek`.
- **Stray quotes can hide a row that has no readable joining date.** The lines `Ann,1980,,"moved` and `Bo,?,,away"` add Ann, and say nothing of Bo.
- **The import forgets its date order.** Paste `Ann,1/9/1987,` in en-US, choose "3 April 1987", cancel, and open it again. The row is still there, but the order is back to month first, and Ann joins on January 9.
- **A stay of a year and a day may not count as over a year.** `Ann,2021-01-01,2022-01-02` doesn't, since a year is taken as 366 days there.
- **A share of exactly 37.5% can round either way.** With 9 of 24 founders still here, it reads 38% if the rest left on one day, and 37% if they left one by one.

## January 8, 2027, at 1d8bbd6

A second look at the same code, in Chromium, where the first review didn't look. I found four more bugs, none in a proved calculation. They're numbered on from the five above, which I didn't try again.

**Tried, with nothing wrong:**

- 100 random clubs of three or four, with rough dates, unknown leavings and returns. Each marked day's range matched a separate search of the days that could have been the real ones, so none was too narrow or too wide.
- Clubs saved by builds of the three earlier versions. No spell was lost, and an old tab that was left open didn't overwrite the newer club.
- A tab that was frozen, or left and come back to, while another changed the club. Also another tab's change while comparing or playing, and storage that's blocked.
- Eight time zones, dates back to 1582, typing into the timeline's date, removing spells in the editor, double clicks, the finder, searching the roll, sorting the layers' table, a click on each of the sample's 50 chart rows, and a saved picture.
- Sheets with a row for each member in each year, up to 10,000 rows, and one person with 420 spells. None took over 3 s.

### Bugs, worst first

Each begins in a new club.

**6. Canceling the calendar erases a rough or unknown date.** Import `Ann,1980,1990` and `Bo,1985,`, and edit Ann. Open the calendar beside "Left on", press Page Up to go back a month, and press Escape. Then save.

- **Right:** the field says 1990 again, since no day was chosen. A full date does come back after the same keys.
- **Seen:** the field is left blank, with no message. Once that's saved, Ann is "Still here", and the last founder's leaving goes from "In 1990" to "Not so far".
- An arrow key does the same as Page Up. `May 1990` and `Unknown` are erased too, and so is a year that was typed in the form.

**7. An address of two lines stops an import if the next column has a number.**

    Name,Joined,Left,Address,Phone
    Ann,1980,,"12 High St
    Leeds",01132345678
    Bo,1981,1990,,

- **Right:** "Add 2 rows". The file is well formed. README.md says that a quoted cell is reported if it "seems to have swallowed a row", but this one holds only an address. The sheet is accepted if its last two columns are swapped, or if the phone number has spaces.
- **Seen:** "Line 2: A quotation mark or a line break is out of place", though none is, and nobody can be added.
- Pasted cells do the same, with a membership number or a date of birth after the address. So does a note that begins with a line break.

**8. One tab character makes a whole CSV file unreadable.** Open this file, with a tab in place of the →.

    Name,Joined,Left,Notes
    Ann,1980,,"Treasurer→and cox"
    Bo,1981,1990,

- **Right:** "Add 2 rows". The file is well formed, and the tab is inside quotes, in a column that isn't read.
- **Seen:** every line is refused, even those with no tab, as in "Line 3, Bo,1981,1990,: A joining date is needed." Nothing points to the tab, which can't be seen.
- A stray tab at the end of one line does the same.

**9. A name that's only an invisible mark is accepted.** Add a member whose name is a zero-width space (U+200B) and who joined in 1980, by the form or by an import.

- **Right:** "A name is needed." README.md says that invisible marks don't count in a name, and that a blank name is refused.
- **Seen:** a founder with no name is on the roll. From then on the empty form says " is already on the roll, so this will count as rejoining", and its button reads "Add their return".

### For the owner to decide

I saw each of these, and don't count them as bugs.

- **Importing an updated sheet can leave a dead member "Still here".** Import `Ann,1980,`, and later `Ann,1980,deceased`. The import says that she'll count as rejoining, and she then reads "Left on an unknown day, rejoined 1980." With a full joining date, it's reported as an overlap. Likewise, `Cy,1985,1999` after `Cy,1985,?` becomes a return, so Cy is still left out of the curves.
- **Someone can rejoin after `died`.** `Ann,1950,died` and `Ann,1990,` get only the usual notice of rejoining, and make one founder who's still here. They must be two people.
- **An early leaver can displace the founders, with no full date at all.** With Ann, Bo and Cy as `1980,` and `Di,1980,Mar 1980`, all four joined in "1980", but Di is the only founder, and the page says "Farewell to Di." This follows from README.md's counted days.
- **A mistyped year makes a new founder, with no warning.** `Cy,1085-05-01,1990-01-01` displaces the founders of 1980. In en-NZ, the form reads `20011015` as January 20, 1015, though its hint says so.
- **An unreadable saved club is replaced without a question,** by "Start your own" or by adding someone to the sample. I cut one short by hand to see this. The browser keeps a copy under `club.unread`, but the page doesn't say so, and its warning goes away.
- **The curves can't be read at the anniversary itself.** On the 50th anniversary of a club whose founder is still here, the slider stops at 49 years.
- **One of README.md's too-wide ranges does happen, but takes an odd club.** One founder who's still here, and 30 people given as `Feb 1990,Feb 1990`, read "Not before 1990", though two of the 30 must have shared a day. I didn't produce the other.
