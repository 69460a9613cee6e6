# Reviews

## January 8, 2027, at 1d5c208

I ran the built page in Chromium, and found five bugs. None is in a proved rule, or in comparing by decade.

**Tried, with nothing wrong:**

- 65 random clubs with full dates, ties, returns and notice given. The marked days, and the table by year (its first page) and by decade, agreed with a separate model.
- 65 with rough dates and unknown leavings, in shuffled order. All were accepted, with the right number still here, and the 33 that I downloaded came back with the same figures.
- Odd names through a download, files in other encodings, several files at once, the years 1000 and 9999, half-typed founders' dates, editing and Undo, full storage, a night passing, switching from the table's second page, and a phone's width.
- Clubs of up to 20,000 rows. The longest wait was 11 s, for an island of 10,000 people, half of them with unknown leavings.

### Bugs, worst first

Each import is into a new club.

**1. An import drops returns and leavings that its heading names.**

    Name,Year joined,Year left,Year rejoined
    Ann,1980,1985,1990
    Bo,1980,1995,

- **Right:** the heading is reported, as `Rejoined` is. README.md says that it is if a later title "is about joining or leaving", and SPEC.md that current members never count as departures.
- **Seen:** "Skipping 1 heading" and "Add 2 rows". Ann, who is a member, has left for good in 1985. The island has "No members", and the last founder leaves "In 1995".
- `Came back` and `Joined 2nd time` do the same. A leaving is lost too: under `Name,Joined,Resigned,Retired` or `Name,Joined,,Year left`, the row `Ann,1980,,1985` is "Still here".

**2. A third column that isn't about leaving is imported as leavings.**

    Name,Joined,Elected to committee
    Ann,1980-01-01,1985-01-01
    Bo,1980-01-01,1990-01-01
    Cy,1982-01-01,

- **Right:** the heading is reported, as `Renewed` is. README.md says that it is "if its third title is about anything but leaving". Nobody here has left.
- **Seen:** "Skipping 1 heading" and "Add 3 rows". Ann and Bo leave on the days that they were elected, and the last founder leaves on January 1, 1990, with "Farewell to Bo."
- `Paid up to` and `Subs paid until` do the same, so a club whose members are paid up to 2026-12-31 has "No members".

**3. A German or French browser has its days and months swapped.** With the browser's language set to de-DE alone, or by `tab.set_language("de-DE")`, add a member who joined on `03.04.1987`, and another on `25.04.1987`.

- **Right:** April 3 and April 25. README.md says that the form and the editor read a date "in the browser's own order", and this browser writes April 3 as 3.4.1987.
- **Seen:** the first is saved as March 4, though a hint under the form says so. The second is refused as a date that "can't be read".
- The import starts month first too, so `Anna;03.04.1987;01.10.1995` becomes March 4, 1987 to January 10, 1995, unless the order is changed by hand. It does so in fr-FR and nl-NL as well. en-GB and en-AU are right.

**4. A space more or less doubles someone who rejoins.** Import `A. J. Smith,1980,1985` and `A.J. Smith,1990,`, or the same dates for `山田 太郎` and `山田太郎`.

- **Right:** one founder, who has rejoined and is still here. README.md says that a name is a person "whatever its capitals, spacing and invisible marks". If the owner meant only the kind and number of spaces between words, it's README.md that should change.
- **Seen:** two people, with no notice. One is a founder who left in 1985, and the other is a newcomer of 1990.

**5. "Replace it" erases a club that it didn't ask about.** With a club called Choir open in two tabs, choose "Start a new club" in the first, and leave "Replace Choir?" open. In the second, start a new club and import `,Club name,Oars`, `Bo,1990,` and `Cy,1991,`. Then click "Replace it" in the first.

- **Right:** it's refused, or asks again. README.md says that "a dialog's change is refused if the other tab has since changed what the dialog showed".
- **Seen:** the dialog still says "Replace Choir?", and Oars is erased from both tabs. Undo is disabled in the tab where Oars was entered. The first tab's Undo does bring it back.

### For the owner to decide

I saw each of these, and don't count them as bugs. README.md already gives the first five.

- **One full date can displace the founders.** With Ann, Bo and Cy as `1980,` and `Di,1980-03-01,1981-01-01`, Di is the only founder. The last one leaves on "January 1, 1981", with no sign of doubt, though the other three may have joined first and are still here. Setting the founders' date avoids it, but nothing suggests that.
- **A curve can fall to 0% while some of its people are still here.** The sample's 1990s do, with five still here.
- **Namesakes with the same dates become one person,** which is likelier now that a date can be a year. `John Smith,1980,` twice says only "Skipping 1 row already entered", with no name.
- **With no heading, a date after the third column is dropped without a word,** so `Ann,1980,1985,1990` has left for good.
- **`Zoë` and `Zoe` are two people,** with no notice, as are `İPEK` and `ipek`.
- **Stray quotes can hide a row that has no readable joining date.** The lines `Ann,1980,,"moved` and `Bo,?,,away"` add Ann, and say nothing of Bo.
- **The import forgets its date order.** Paste `Ann,1/9/1987,` in en-US, choose "3 April 1987", cancel, and open it again. The row is still there, but the order is back to month first, and Ann joins on January 9.
- **A stay of a year and a day may not count as over a year.** `Ann,2021-01-01,2022-01-02` doesn't, since a year is taken as 366 days there.
- **A share of exactly 37.5% can round either way.** With 9 of 24 founders still here, it reads 38% if the rest left on one day, and 37% if they left one by one.
