# Reviews

## 2027-01-08, at ef06c16

Two bugs were found, both outside what's proved. Everything here was seen in the built page, in Chromium. ⇥ stands for a tab.

### Bugs

**1. Two stray quotation marks swallow the ballots between them, and the wrong student wins with no warning.**

In a blank yearbook, add Ana Reyes and Ben Cole. Paste these ballots, and untick Comments. One voter forgot to close a quotation, and another gave a height in inches.

    Email⇥Funniest⇥Comments
    a@example.com⇥Ana Reyes⇥"Best year ever
    b@example.com⇥Ben Cole⇥
    c@example.com⇥Ben Cole⇥
    d@example.com⇥Ben Cole⇥He is 6'2"
    e@example.com⇥Ana Reyes⇥

- **Right:** five ballots, and Ben wins by 3 to 2, since README.md says that each later row is a ballot and each vote is counted once. The text could also be one comment that runs over four lines, so a refusal would be fair too. Without the inch mark, it is refused.
- **Seen:** the preview says "2 ballots counted, 0 repeats dropped and 0 votes to check", and that low count is the only sign. Ana wins with 2 votes and no notice, and Copy for layout copies `Funniest⇥Ana Reyes`.
- If the column stays ticked, the lost rows become one spelling to check. The addresses of b, c and d are then saved in the browser, though README.md says that voters are never saved.
- Two ditto marks, each a cell with just `"`, do the same in all three kinds of paste. The class list `Ana Reyes⇥Seniors`, `Ben Cole⇥"`, `Cy Diaz⇥"` leaves Cy out and puts Ben in a group called Cy Diaz, which its preview does show.
- This takes a sheet whose quotation marks are copied as they were typed. There was no spreadsheet here to see which ones copy that way.

**2. A double click on a clause's ✕ removes the next clause too.**

Open the example, and double-click "Remove clause 1.1" (open only to Seniors), without moving the mouse.

- **Right:** that clause goes, and "closed to Yearbook staff" stays. A double click removes just one student, title, keep clause or choice.
- **Seen:** both clauses go, and nothing says that two did. Ivy Chen, who is on the staff, wins Most Likely to Travel the World in place of Omar Haddad. It takes two Undos to get both back.
- With two minimums, a double click on "Remove clause 2.1" removes both. With two rulings, a double click on the first one's Withdraw withdraws both.

### For the owner to decide

Each of these follows a ticket or README.md, but could hurt a committee.

1. **Should the example's students get into the list for layout?** Open the page for the first time. Paste the class list `Ana Reyes, Seniors` and `Ben Cole, Seniors`, and the tallies `Funniest, Ana Reyes, 30` and `Kindest, Ben Cole, 20`. Copy for layout says "Copied 9 titles.", and seven of them go to invented students, such as Maya Okafor. The example has no made-up mark, so there's no notice.
2. **Should a class list say when a name comes twice?** `Alex Kim, Seniors` and `Alex Kim, Juniors` become one student in both groups. The preview lists both groups, but doesn't call it a repeat. Ballots for either are then added together, with no name to check.
3. **Should Paste tallies warn of a name that's nearly another's?** Ana Reyes in one title and Anna Reyes in another both win at a limit of one, and both are copied for layout. The preview just lists them among the new students.
4. **Should the page warn of a name that looks like a formula?** The titles `+1 Everyone Wants` and `=1+1` are copied as they are, and a spreadsheet may set an error or 2 in their place.
5. **Should the page warn when every row has the same voter?** A form that writes "anonymous" under Email has only its last ballot counted. With three rows, the preview says "1 ballot counted, 2 repeats dropped", and the results have no notice.

The limit of "nobody to pass to" isn't listed, since the owner has already settled it.

### Smaller things

- When the map is taller than a sheet, as it was with 400 ballots and 30 titles, the first sheet of Handovers has nothing but its heading. The map begins on the second.
- Handovers took 17 seconds to open when 15 of 30 titles were each tied among 400 students. No real vote is likely to come near that. Likelier votes of the same size took under half a second.

### What else was tried, and held

- **The proved rules:** 250 random small votes, with many ties and shuffled lists, gave the same cards as a separate count written for this review. The 122 with open ties were then ruled on at random to the end. Nobody passed the limit or won without qualifying, and no unstamped winner changed.
- **Pastes:** nicknames in quotes, one stray quote, quoted cells beside blank ones, a sheet pasted twice over, semicolons, and names such as `__proto__`, numbers and emoji, with a reload after each.
- **Fields:** counts, minimums and limits that are out of range or aren't whole numbers, and a count that's still being typed when another title is picked.
- **Saved work:** a made-up vote and a fresh start, each undone; rulings from two tabs; and a save that was cut short.
- **Doing things twice:** a double click or two Enters on a tie makes one ruling.
- **Copying for layout** with open ties, made-up votes, quotes and odd spaces, and its button on a screen 320 pixels wide.
- **Size:** 400 students and 30 titles, from 400 ballots or from 12,000 lines of tallies. No paste or preview took much over a second.

## 2027-01-08, a second review, at 988d2a9

This one looked where the first didn't, mostly at editing by hand with a real mouse and keys. Three more bugs were found, all outside what's proved. Everything here was seen in the built page, in Chromium, in a window 1400 by 900.

### Bugs

**1. Typing a group's name and Enter puts the student in another group, so an ineligible student wins.**

In a blank yearbook, paste the tallies `Best Dressed Girl, Ben Cole, 9` and `Best Dressed Girl, Ana Reyes, 5`. In Class, type `Female` in Ana's groups, and press Enter. Add the clause "Every title is open only to Female". Then type `Male` in Ben's groups, and press Enter.

- **Right:** Ben is in a new group, Male, and Ana still wins. The page says "Type a new group's name and press Enter to make one."
- **Seen:** Ben is put in Female, and wins Best Dressed Girl. The list under the field offers only Female, and has no way to make Male. His row does show the wrong group afterward.
- It happens even when the typed group exists. Paste the class list `Ana Reyes, Female, Junior Varsity`, `Ben Cole, Male, Varsity` and `Cy Diaz`. Typing `Male` and `Varsity` for Cy, each with Enter, puts Cy in Female and Junior Varsity.
- In the example, `Staff` puts Omar Haddad in Yearbook staff, and his title is left empty.
- Tab in place of Enter makes Male as it was typed, but nothing says so.

**2. Pressing a count's arrow several times can change another student's votes.**

In a blank yearbook, paste the tallies `Funniest, Ana Reyes, 9`, `Funniest, Ben Cole, 8`, `Funniest, Cy Diaz, 8` and `Funniest, Di Eng, 8`. Press the upper part of Di's up arrow, 7 pixels above the middle of the field, three times without moving the mouse.

- **Right:** Di has 11 and wins, and nobody else's count changes. README.md says that a tally's rows stay put while you correct it.
- **Seen:** the first press makes a tie, and the whole table drops by 71 pixels. The other two land on Ben's down arrow. The tally is Ana 9, Ben 6, Cy 8 and Di 9, and the committee is asked to break a tie.
- In the example's Most Athletic, three presses on the lower part of Lucy Tran's down arrow leave her with 34 in place of 32, and raise Theo Lindqvist from 12 to 14.
- Nearer the middle of the field, the later presses hit nothing and are lost. Six presses on Sofia Marquez's up arrow in Best Smile take her from 26 to 28, where she ties.
- Presses are also lost once a student reaches the minimum, though the row stays at its height. Six on Hana Sato's up arrow in Best Singer take her from 8 to 10.

**3. Typing a student's name into a new eligibility clause bars someone else.**

Open the example, and press Add under "Who is eligible". Press Tab twice to reach "choose who…", and type `Sofia` at an ordinary speed.

- **Right:** "Every title is closed to Sofia Marquez". That's what the same keys give in a clause that's already there.
- **Seen:** the clause is "Every title is closed to Omar Haddad". Most Likely to Travel the World is left empty, and Sofia keeps Best Smile. Typing `Jonah` bars Omar too. The clause does show his name.

### For the owner to decide

Each of these follows a ticket or README.md, but could hurt a committee.

1. **Should taking back "New student" hold for later ballots?** The class is John Smith and Ana Reyes. Paste ballots for Funniest with 2 for John Smith, 2 for `Jon Smith` and 3 for Ana. Choose "New student" for Jon Smith by mistake, and then change that choice to John Smith, who wins with 4. Paste the same sheet again. The leftover student Jon Smith takes the 2 votes, and Ana wins with no notice and "0 votes to check". The saved choice is still John Smith. A student's name comes before a choice, as the ticket asks, but nothing says that the choice has stopped counting.
2. **Should a renamed title remember its heading on the form?** Count ballots headed `Who is the funniest?`, with Ana 3 and Ben 2, and rename the title to Funniest for the book. Paste the sheet again with two late votes for Ben. Ana keeps Funniest on the old count, and Ben wins a second title with the old name. The only sign in the preview is that it calls the title new.
3. **Should more names count as the same?** In pasted tallies, `Ana "Ace" Reyes` and `Ana “Ace” Reyes` are two students, and both win at a limit of one. So are `Ke‘ala O’Neil`, `Keʻala O’Neil` with an ʻokina and `Ke'ala O´Neil` with an accent for its apostrophe, and the Turkish `ALİ IŞIK` and `Ali Işık`. README.md says that capitals and the kind of apostrophe make no difference, so a reader would expect the last two sets to match.
4. **Should a class list take one column of "Last, First"?** It has no tabs, so `Reyes, Ana` and `Reyes, Luis` become one student, Reyes, in the groups Ana and Luis. The preview does show that.

### Smaller things

- Handovers doesn't say that a winner could change. In the example, Best Singer ends in a star, which the map's key calls won, while its card is stamped "Could change".
- A class list with a column each for student numbers and addresses makes a group of every one. Its preview took 1.6 seconds for 400 students, and 4.4 for 800.

### What else was tried, and held

- **Random use:** about 4,000 steps by mouse and keys, in a wide window and a phone's, with pastes, choices, rulings, removals, Undo and Redo. The page never gave an error, and its counts, names, wishes, limit, and eligibility and minimum clauses showed what was saved. The yearbook could be read back at a reload after every 30 steps.
- **Another frame's save** that removes a student while a count, a name, a choice or a paste is half typed, and a save in the oldest layout, with a ruling.
- **Ordering clauses** by keys, with Escape or Undo part way through.
- **Doing things twice:** a double click in the menus that add clauses, and two Enters on a student's Remove.
- **Names to check:** Enter or Tab makes no choice until an offer is picked.
- **Ballots** saved with a byte order mark, quotes round every cell and Windows line endings.
- **Counts** typed as `4-`, `4e`, `48+1` and `1,200`.
