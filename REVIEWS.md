# Reviews

## 2027-01-09, after card fades (10814d5)

**Tried.** I drove the built page in Chromium with real keys, clicks and dropped files: fades as they play, the export, undo, two tabs, full storage, replacing a project and getting it back, odd pasted text, caption files that were cut short, doubled or in other encodings, and a slot of nearly 100 hours. I also fitted 40,000 generated projects with terms, fades and captions at both edges. None failed the plan's check, every offer fitted, and no nearer slot that I tried did. Another 400, of up to 50 blocks and 1,800 captions, each refitted on the page in under 0.2 seconds. I found no fault in the fades, and no proved rule broken.

### Bugs, worst first

Unless it says otherwise, each is at 25 fps, with a slot of 20 s, a minimum of 2 s and cards in one column.

**1. A timing with no readable out time can lose its caption, and the credits then cover it.**

- Input: a single card for Ann Lee, then a cast list of `Role 1 | Name 1` to `Role 14 | Name 14`, with no headings. Import this file, which is cut short:

      WEBVTT

      00:01.000 --> 00:03.000
      Hello

      00:14.000 --

- Right answer: the file is refused, with the line's number. README.md says "A timing that can't be read refuses the whole file."
- It did: "Imported 1 caption. 1 plays during the credits.", as a success. All 14 names are on one card from 00:00:07:05 to the end, down into the caption area. The whole file gives two cards of seven.
- The same happens to `00:14.000 -> 00:16` with words under it, and to an SRT cue whose timing is only `00:00:14,000`. In an SRT file, the lost cue's number, time and words also become lines of the caption before it.

**2. The reports can hide rows, with no way to page to them.**

- Input: a slot of 300 s, and two single-card blocks, of 20 names and 10. In the cue sheet, set **Rows per page** to 10. Remove the block of 10.
- Right answer: all 20 cues, or a pager that reaches them. The rows have to add up to the slot.
- It did: it shows cues 1 to 10, which are half the slot, under "20 cues, 20 names, 7,500 frames in all". The pager and **Rows per page** have gone.
- **Time per name** does it too. In the sample, choose 10 rows, and remove Art department, Camera and lighting, Sound and Editing. Only 10 of the 19 names are listed. Going to the other report and back brings the rest back.

**3. A line with only an invisible character is credited as a person.** Text that's copied from a web page can have a zero-width space (U+200B) on its blank lines.

- Input: the ticket's four blocks, with its fade of `4f`. In "Produced by", paste `Bo Wu` and a second line that's only U+200B.
- Right answer: four cues of 125 frames, since that line has no name.
- It did: five cues of 100. The fourth is a card that says PRODUCED BY and names nobody. A slot of 10 s, which fitted, is now refused with "Needs 1.60 s more".
- In a list, `Cook | ` with U+200B after it counts as a name, and isn't reported as a role that has none.

**4. A sound caption file is refused, with a reason that isn't true.** Nothing is changed in either case.

- Input: an ordinary SRT file, saved as UTF-16 with its byte order mark, as Windows tools offer. It should be imported, or refused for its encoding. The page says that it "has no SRT or WebVTT captions in it", so the operator may go on with none.
- Input: an SRT file with a caption whose words are `EXIT --> this way`. It should be imported, since every timing is sound. The page says that this line "has a time that can't be read".

**5. A role that's only a combining mark fails the builder's own check.** This is rare, but deleting an emoji can leave one.

- Input: a cast list whose one line is U+FE0F and then ` | Al`.
- Right answer: a fit, or a message that points to the line.
- It did: "This fit failed its final check. That's a fault in the builder.", as cards and as a roll, with nothing to show which line it is.

### For the owner to decide

I saw each of these. README.md gives all but the last as a limit or a choice, but they could hurt.

- **A caption near an edge can be covered.** A WebVTT caption at `line:75%` is taken as at the bottom, with no warning. Its file puts it 810 pixels down, and a heading and 11 roles were set down to 851. At `line:25%`, or 270 pixels, the credits began at 239. Vertical text is also taken as at the bottom. Should these ask for an edge, as mid-screen captions do?
- **Names in other alphabets are refused when they'd fit.** `Заместитель директора | Александра Константинова` is "too wide for the picture", since each letter counts as a square. Chromium measures it at 1,046 of the 1,728 pixels.
- **It can ask for more time than is needed.** Eight names of 27 letters and eight of 2 are asked for 158 frames. Cards of four and twelve would take 116.
- **A wrong captions' clock passes if any caption plays.** At 23.976 fps, with credits at 01:00:00:00 and the clock left at zero, an SRT caption from 01:00:00,000 to 01:00:03,000 was left out as over. One ten seconds later was kept, so there was no warning.
- **A promised card can be shared.** `Ann Lee & Bo Wu` on one line is one name. In a list, two columns of people become roles and names, and a column of roles with nothing beside it becomes people.
- **Work can be lost.** After **Start a new project** and a reload, the old one can't be brought back, and nothing asked first. A stored project that can't be read gives way to the sample without a word.
- **A spreadsheet cell with a line break in it becomes two credits.** It's pasted in quotes, so the role "Nurse / and Cook" for Eve Eng credits a person called `"Nurse`, and gives Eve the role `and Cook"`. Should such a line be in doubt?
