# Reviews

## 2027-01-08, at 293bc05
Three bugs. No proved rule was seen to break, and no asker got at what isn't theirs.

### Bugs, worst first
**1. A reply clears the flag of a message that the volunteer never saw.**
- Input: Ann asks about "Rose Cottage, 1850–1860", and adds a message that's long enough to fill the window (520 characters do, at 1280 × 800). Vi opens the flagged inquiry. Ann sends "Sorry, I had the wrong house: it was Ivy Cottage." Fifteen seconds later Vi presses "Send an answer", types one, and presses Send once.
- Right answer: it's refused, and the flag stays. The ticket and NOTES.md say that a reply is refused if a message has come since the volunteer saw the inquiry, and that no message goes unnoticed. "Mark as read" is refused from that very screen.
- What it did: the answer was accepted and the flag cleared. Screenshots of Vi's window before and after the second message are identical, and the dialog doesn't show it. The inquiry is answered for good, off the desk, and Ann can't write on it again. "Report nothing found" also clears the flag this way. A message that comes *after* the dialog has opened is handled rightly.

**2. A hyphen in pasted text can keep an inquiry waiting, with no warning.**
- Input: "Water-Mill, 1850–1860" is waiting. Vi adds a source for those years on "Water‑Mill", with a non-breaking hyphen (U+2011), which looks the same.
- Right answer: the inquiry returns. NOTES.md says that hyphens, dashes and double quotes just part two words, and that apostrophes and the invisible marks of pasted text make no difference.
- What it did: the form said "This isn't a new lead for any waiting inquiry", and it stayed waiting. The same goes for the hyphen U+2010, the dashes U+2012 and U+2015, and the quotes in „Water Mill“. Likewise a source on "St Marys" misses "St Maryʼs" (the apostrophe U+02BC), and "St Marys" with the direction mark U+061C in it.

**3. In a large archive, a source can't be added or removed if that would move many inquiries.**
- Input: 3,000 sources on "Ashby, 1901–1950", and 3,000 waiting inquiries on "Ashby, 1850–1860", each with the question "Who?". Add a census on "Ashby, 1800–1900", and then remove it. Leave 7,000 more such inquiries waiting, and add a rate book like the census.
- Right answer: each is saved within seconds, and the inquiries return or go back to waiting. README.md gives 3,000 sources and 10,000 inquiries, most on one subject, as tested, and these saves are far below its 64 MiB. An index entry brought the same 7,000 back in 0.3 s.
- What it did: the census took 5 s. Removing it, and adding the rate book, each ran for 10 s and were refused, on both tries: "this needs more CPU time than a request's limit of 10000 ms". A message on another inquiry waited 9 s meanwhile.
- The inquiries needn't share a subject. With 2,000 of them spread over 500 houses that are part of Ashby in the index, the removal took 7 s with 2,000 sources, and was refused with 3,000. With 500 of each, it took 0.4 s. These times are from the built server, on 8 cores.

### For the owner to decide
README.md or NOTES.md names each of these. I tried them, and they could hurt someone.
- **A message on a waiting inquiry with no lead** (the open question in NOTES.md). It's flagged, but stays waiting. A volunteer who looks again and finds nothing can't say so: a second report is refused, and an answer closes the inquiry for good. So the asker either hears nothing or stops being watched for.
- **A search still counts after its source is corrected.** A day book on 1880–1900 was searched, and then corrected to 1880–1950. The asker is now told that 1880–1950 was checked, and volunteers see no mark, as they would after a refiling.
- **The 64 MiB limit on a save.** With 700 waiting inquiries on "Mill", all full of the longest text, the preview listed them and the source was then refused. The reason is the store's own: "a change can write at most 67108864 bytes (max_change_bytes)…".

### Also tried, with no bug found
- On the built server: a visitor and another asker calling what isn't theirs; one message sent eight times at once, and 16 racing for the last places; the 51st inquiry; odd text and the limit of 2,000 characters; the previous release's data; `kill -9` amid messages, which lost none that was accepted; a second server on the same data, and a log cut in half, both of which refuse to start; and the desk with 4,700 full inquiries.
- In scenes: a lost reply, a reload and going offline in the middle of a message or a reply; two volunteers correcting one source; repeated, unfinished and overlong subjects; moving and renaming entries; `&`, `#` and `%` in a subject; the desk's pages out of range; and an unsent question after someone else signs in.
- Too small to count: the desk's search finds nothing for a span as it's shown, such as "1850–1860", and a message that's only a soft hyphen or a direction mark is accepted.
