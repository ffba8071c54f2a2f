# Reviews

## 2027-01-08, at ef06c16

Two bugs were found, both outside what's proved. Everything here was seen in the built page, in Chromium. ⇥ stands for a tab.

### Bugs

**1. Two stray quotation marks swallow the ballots between them, and the wrong student wins with no warning.**

In a blank yearbook, add Ana Reyes and Ben Cole. Paste these ballots, and untick Comments. One voter forgot to close a quotation, and another gave a height in inches.

    Email⇥Funniest⇥Comments
    a@example.com⇥Ana Reyes⇥"Best year ever
    b@example.com⇥Ben Cole⇥
    c@example.com⇥Ben Cole⇥
    d@example.com⇥Ben Cole⇥He is 6'2"
    e@example.com⇥Ana Reyes⇥

- **Right:** five ballots, and Ben wins by 3 to 2, since README.md says that each later row is a ballot and each vote is counted once. The text could also be one comment that runs over four lines, so a refusal would be fair too. Without the inch mark, it is refused.
- **Seen:** the preview says "2 ballots counted, 0 repeats dropped and 0 votes to check", and that low count is the only sign. Ana wins with 2 votes and no notice, and Copy for layout copies `Funniest⇥Ana Reyes`.
- If the column stays ticked, the lost rows become one spelling to check. The addresses of b, c and d are then saved in the browser, though README.md says that voters are never saved.
- Two ditto marks, each a cell with just `"`, do the same in all three kinds of paste. The class list `Ana Reyes⇥Seniors`, `Ben Cole⇥"`, `Cy Diaz⇥"` leaves Cy out and puts Ben in a group called Cy Diaz, which its preview does show.
- This takes a sheet whose quotation marks are copied as they were typed. There was no spreadsheet here to see which ones copy that way.

**2. A double click on a clause's ✕ removes the next clause too.**

Open the example, and double-click "Remove clause 1.1" (open only to Seniors), without moving the mouse.

- **Right:** that clause goes, and "closed to Yearbook staff" stays. A double click removes just one student, title, keep clause or choice.
- **Seen:** both clauses go, and nothing says that two did. Ivy Chen, who is on the staff, wins Most Likely to Travel the World in place of Omar Haddad. It takes two Undos to get both back.
- With two minimums, a double click on "Remove clause 2.1" removes both. With two rulings, a double click on the first one's Withdraw withdraws both.

### For the owner to decide

Each of these follows a ticket or README.md, but could hurt a committee.

1. **Should the example's students get into the list for layout?** Open the page for the first time. Paste the class list `Ana Reyes, Seniors` and `Ben Cole, Seniors`, and the tallies `Funniest, Ana Reyes, 30` and `Kindest, Ben Cole, 20`. Copy for layout says "Copied 9 titles.", and seven of them go to invented students, such as Maya Okafor. The example has no made-up mark, so there's no notice.
2. **Should a class list say when a name comes twice?** `Alex Kim, Seniors` and `Alex Kim, Juniors` become one student in both groups. The preview lists both groups, but doesn't call it a repeat. Ballots for either are then added together, with no name to check.
3. **Should Paste tallies warn of a name that's nearly another's?** Ana Reyes in one title and Anna Reyes in another both win at a limit of one, and both are copied for layout. The preview just lists them among the new students.
4. **Should the page warn of a name that looks like a formula?** The titles `+1 Everyone Wants` and `=1+1` are copied as they are, and a spreadsheet may set an error or 2 in their place.
5. **Should the page warn when every row has the same voter?** A form that writes "anonymous" under Email has only its last ballot counted. With three rows, the preview says "1 ballot counted, 2 repeats dropped", and the results have no notice.

The limit of "nobody to pass to" isn't listed, since the owner has already settled it.

### Smaller things

- When the map is taller than a sheet, as it was with 400 ballots and 30 titles, the first sheet of Handovers has nothing but its heading. The map begins on the second.
- Handovers took 17 seconds to open when 15 of 30 titles were each tied among 400 students. No real vote is likely to come near that. Likelier votes of the same size took under half a second.

### What else was tried, and held

- **The proved rules:** 250 random small votes, with many ties and shuffled lists, gave the same cards as a separate count written for this review. The 122 with open ties were then ruled on at random to the end. Nobody passed the limit or won without qualifying, and no unstamped winner changed.
- **Pastes:** nicknames in quotes, one stray quote, quoted cells beside blank ones, a sheet pasted twice over, semicolons, and names such as `__proto__`, numbers and emoji, with a reload after each.
- **Fields:** counts, minimums and limits that are out of range or aren't whole numbers, and a count that's still being typed when another title is picked.
- **Saved work:** a made-up vote and a fresh start, each undone; rulings from two tabs; and a save that was cut short.
- **Doing things twice:** a double click or two Enters on a tie makes one ruling.
- **Copying for layout** with open ties, made-up votes, quotes and odd spaces, and its button on a screen 320 pixels wide.
- **Size:** 400 students and 30 titles, from 400 ballots or from 12,000 lines of tallies. No paste or preview took much over a second.
