# Reviews

Of the bugs below, only 3 is still open. Of the points for the owner, the message on a waiting inquiry and the invitation that outlives its sender are settled.

## 2027-01-08, at 293bc05
Three bugs. No proved rule was seen to break, and no asker got at what isn't theirs.

### Bugs, worst first
**1. A reply clears the flag of a message that the volunteer never saw.**
- Input: Ann asks about "Rose Cottage, 1850–1860", and adds a message that's long enough to fill the window (520 characters do, at 1280 × 800). Vi opens the flagged inquiry. Ann sends "Sorry, I had the wrong house: it was Ivy Cottage." Fifteen seconds later Vi presses "Send an answer", types one, and presses Send once.
- Right answer: it's refused, and the flag stays. The ticket and NOTES.md say that a reply is refused if a message has come since the volunteer saw the inquiry, and that no message goes unnoticed. "Mark as read" is refused from that very screen.
- What it did: the answer was accepted and the flag cleared. Screenshots of Vi's window before and after the second message are identical, and the dialog doesn't show it. The inquiry is answered for good, off the desk, and Ann can't write on it again. "Report nothing found" also clears the flag this way. A message that comes *after* the dialog has opened is handled rightly.

**2. A hyphen in pasted text can keep an inquiry waiting, with no warning.**
- Input: "Water-Mill, 1850–1860" is waiting. Vi adds a source for those years on "Water‑Mill", with a non-breaking hyphen (U+2011), which looks the same.
- Right answer: the inquiry returns. NOTES.md says that hyphens, dashes and double quotes just part two words, and that apostrophes and the invisible marks of pasted text make no difference.
- What it did: the form said "This isn't a new lead for any waiting inquiry", and it stayed waiting. The same goes for the hyphen U+2010, the dashes U+2012 and U+2015, and the quotes in „Water Mill“. Likewise a source on "St Marys" misses "St Maryʼs" (the apostrophe U+02BC), and "St Marys" with the direction mark U+061C in it.

**3. In a large archive, a source can't be added or removed if that would move many inquiries.**
- Input: 3,000 sources on "Ashby, 1901–1950", and 3,000 waiting inquiries on "Ashby, 1850–1860", each with the question "Who?". Add a census on "Ashby, 1800–1900", and then remove it. Leave 7,000 more such inquiries waiting, and add a rate book like the census.
- Right answer: each is saved within seconds, and the inquiries return or go back to waiting. README.md gives 3,000 sources and 10,000 inquiries, most on one subject, as tested, and these saves are far below its 64 MiB. An index entry brought the same 7,000 back in 0.3 s.
- What it did: the census took 5 s. Removing it, and adding the rate book, each ran for 10 s and were refused, on both tries: "this needs more CPU time than a request's limit of 10000 ms". A message on another inquiry waited 9 s meanwhile.
- The inquiries needn't share a subject. With 2,000 of them spread over 500 houses that are part of Ashby in the index, the removal took 7 s with 2,000 sources, and was refused with 3,000. With 500 of each, it took 0.4 s. These times are from the built server, on 8 cores.

### For the owner to decide
README.md or NOTES.md names each of these. I tried them, and they could hurt someone.
- **A message on a waiting inquiry with no lead** (the open question in NOTES.md). It's flagged, but stays waiting. A volunteer who looks again and finds nothing can't say so: a second report is refused, and an answer closes the inquiry for good. So the asker either hears nothing or stops being watched for.
- **A search still counts after its source is corrected.** A day book on 1880–1900 was searched, and then corrected to 1880–1950. The asker is now told that 1880–1950 was checked, and volunteers see no mark, as they would after a refiling.
- **The 64 MiB limit on a save.** With 700 waiting inquiries on "Mill", all full of the longest text, the preview listed them and the source was then refused. The reason is the store's own: "a change can write at most 67108864 bytes (max_change_bytes)…".

### Also tried, with no bug found
- On the built server: a visitor and another asker calling what isn't theirs; one message sent eight times at once, and 16 racing for the last places; the 51st inquiry; odd text and the limit of 2,000 characters; the previous release's data; `kill -9` amid messages, which lost none that was accepted; a second server on the same data, and a log cut in half, both of which refuse to start; and the desk with 4,700 full inquiries.
- In scenes: a lost reply, a reload and going offline in the middle of a message or a reply; two volunteers correcting one source; repeated, unfinished and overlong subjects; moving and renaming entries; `&`, `#` and `%` in a subject; the desk's pages out of range; and an unsent question after someone else signs in.
- Too small to count: the desk's search finds nothing for a span as it's shown, such as "1850–1860", and a message that's only a soft hyphen or a direction mark is accepted.

## 2027-01-08, a second look, at 5ec4b6f
Two more bugs, both narrow. They're numbered on from the three above, which are still open, since no code has changed. This review used the built server, with its page in a live Chromium and a mail relay. No proved rule was seen to break, and no asker got at what isn't theirs.

### Bugs, worst first
**4. After an upgrade, an old subject with an invisible mark matches nothing that's saved since.** It takes data from before 66aa071, such as the first release's.
- Input: on the first release (6bd1a41), Ann asks about "Blacksmiths, 1850–1860", pasted with a soft hyphen (U+00AD) after "Black", and is told that nothing turned up. Start today's program on that data. Vi adds a day book for 1800–1900, types "Black" under Subjects, and picks the suggested "Blacksmiths", which is Ann's own subject.
- Right answer: the inquiry returns. Wanted lists it, and says that a new source on it "would bring an inquiry back". NOTES.md says that subjects match by the names that people see. On the first release, the preview of that same source lists it.
- What it did: the form said "This isn't a new lead for any waiting inquiry", and it stayed waiting, with no lead. Starting an index entry from its subject didn't help. Refiling it with the subject retyped did, but nothing tells a volunteer to.
- An old source is missed in the same way. An asker who picks the suggested "Rose Cottage", from an old map that has U+200E after the name, gets no lead.
- A match that's already there can be lost too. If the day book was added on the first release, with the same mark, the inquiry has returned for it. After the upgrade, changing only its "Kept at" took the lead away, and put the inquiry back to waiting.

**5. "Log another source" can't tell apart two sources with the same title and years.**
- Input: catalog "Census" on "Norton, 1851", and then "Census" on "Ashby, 1851". Ann asks about "Ashby, 1850–1860". Vi reads the Norton census on a hunch, presses "Log another source", types "census", and picks the first option.
- Right answer: she can see which is Norton's, and log that one. NOTES.md says that any source can be logged as searched, and nothing asks for titles to differ.
- What it did: it offered "Census, 1851" twice, with nothing else to go by, even when the two were kept in different places. The first was Ashby's, so the inquiry's only lead now counts as searched, though nobody has read it. There was no warning.
- With 51 sources called "Photograph" for 1900–1910, each on a different subject, only 50 were offered for the whole label. Adding a subject to the words gave "No matches".

### For the owner to decide
- **A search that's being written up during a refiling isn't marked.** Vi opens "Log a search" of a day book for "Forge, 1850–1855". Someone refiles the inquiry to 1880–1890, and Vi then saves. It's accepted at once, with no "Searched for…" mark, so it passes for a search of the new years, and the only lead is gone. The dialog names neither subject nor years. NOTES.md goes by when a search is logged, so this fits its letter, but a reply would have been stopped.
- **An invitation outlives the admin who sent it.** Bea invites a second address of hers as an admin, and is then disabled. The link still works, and makes her an admin again. The invitation is listed under People, where another admin would have to notice it.
- **A source's subjects are lost on a reload, or on leaving its form and coming Back.** The notice quotes the title and the years, but not the subjects that had been entered, of which there may be 50.

### Also tried, with no bug found
- Accounts: joining with an invited or a taken address; a volunteer acting on an admin or an admin's invitation; two admins demoting each other at once, 100 times; ADMIN_EMAIL set to an asker's address; a reset link used twice; and addresses with capitals, an apostrophe or accents.
- Mail: a relay that defers one asker and refuses another holds up nobody else. Eight deferred mails each came once after a `kill -9`, five minutes later.
- In the browser: double clicks; years such as "1,850" and "1850s"; typing or clearing "Part of"; the index by keyboard; nine tabs; searching on a slow network; a demotion, an ended session or a 45 s outage with a screen open; Back after signing out; and notes whose search is struck out, or whose inquiry is withdrawn, as they're typed.
- With 2,000 full entries, 2,000 sources and 2,000 inquiries, each screen that I timed opened within 2 s. A keystroke in a volunteer's subject field took 0.2 to 0.5 s.
- 8,400 random steps, with kills among them, against a model written from NOTES.md: the leads and their order, the desk's counts, both previews, and 535 returns and 193 put-backs.
- The rest of the first release's data after an upgrade, a data folder reached through a link, and DATA_THERE with the folder missing.
- Not tried: Docker and backups, since this machine's Stet lacks the tool behind `stet deploy`. `stet release` passed, but its `--verify` step lacks a tool too.
