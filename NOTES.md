# Notes

## Open questions about the spec
Each says what's built, and then the alternative.
- **May "nothing turned up" be reported while matching sources are unsearched?** Yes, after a warning, since a source may be out on loan. Those sources never bring the inquiry back by themselves, so it waits for good unless a volunteer brings it back. The report could be refused instead.
- **Should a find bring a waiting inquiry back?** No, since the spec allows a return only for an unsearched source. It's flagged in the Waiting tray and can be answered from there, but the desk doesn't show it. It could be listed on the desk too.
- **Does a search still count once the subject or years have changed?** Yes. A book that was searched for 1880 isn't a lead after the inquiry is refiled to 1920, or the book is corrected, until the search is struck out. A search could record what it covered instead.
- **When are two subjects the same?** When they have the same words, apart from capitals, apostrophes, "&" for "and", and a leading "the". Spaces, hyphens, dashes, parentheses, double quotes and `. , ; : ? !` all just part two words. So "Mill House" isn't "Millhouse", "W.I." isn't "WI", "Smithy" isn't "Forge", and "?" is the same as "-". A volunteer can refile an inquiry under the catalog's word. Ignoring the breaks between words would match more, but would make "1-3 Mill Lane" the same as "13 Mill Lane".
- **May a volunteer read the notes on an inquiry of their own?** Yes, at the desk, for as long as they're a volunteer, though the spec says that askers never see notes. Their own inquiries could be kept off their desk instead.
- **What's to be done with junk?** An asker is limited to 50 inquiries a day, a number that the spec doesn't give. Disabling them leaves their inquiries on the desk until each gets a reply, and someone with many addresses can still fill the server. An admin could be allowed to delete them.
- **How hard should the mail about a reply be tried?** For three days, or just once if the relay refuses it, as for a full mailbox. After that only the log says so. It could be tried for ever, at the cost of pestering dead addresses.

## Rules that must always hold
A *lead* is a source that shares an inquiry's subject and at least one of its years, and hasn't been searched for that inquiry. An inquiry is *waiting* from a report that nothing turned up until it returns, is answered or is withdrawn.

### Who may see and do what
- A **visitor** can only join, sign in or reset a password.
- An **asker** sends inquiries and withdraws their own. They see all of their own inquiries, the replies, and exactly the sources that were checked for each.
- An asker sends at most 50 inquiries in any 24 hours, counting those they withdraw. A volunteer has no limit.
- An asker never sees a volunteer's notes, or anything of another person's inquiry, including what was searched for it.
- A **volunteer** sees every inquiry and note. Only volunteers catalog sources, log searches, refile inquiries and reply. They can also invite and disable askers.
- Only the volunteer who logged a search, or an admin, can change its notes or strike it out.
- An **admin** is a volunteer who also gives out roles.

### Inquiries
- An inquiry begins on the desk, and becomes answered or waiting only with a reply that says so. The exception is one that has returned, which may be put back to wait, but never while it has a lead.
- Each move and each refiling is added to the inquiry's history, and no step there is without its effect. Its question, and what's already in its history, never change.
- Subjects match by the names that people see, so a saved key is always its name's.
- A waiting inquiry returns to the desk only if it has a lead.
- A waiting inquiry that gains a lead returns at once, whether a source was added or corrected, a search was struck out, or the inquiry was refiled.
- A withdrawn inquiry never returns, and never changes again. Only its asker can withdraw it.
- An answered inquiry stays answered.
- An inquiry is never deleted, or put in another person's name.
- An inquiry's leads are all listed, with the most shared years first.
- A source that has been searched stays in the catalog, and each search has its notes.

## Other rules that a user would notice
- A span includes both of its years, and can't end in the future.
- The desk lists returned inquiries first, and then the oldest. An unanswered inquiry is flagged once a search has found something.
- The desk's search looks for each word in an inquiry's subject, years, asker and whole question.
- Invisible marks that come with pasted text, such as a soft hyphen, are dropped from a subject as it's saved.
- An inquiry has one subject, and a source has 1 to 50. A comma doesn't end one, so "4, Mill Lane" is a single subject.
- Of leads that share as many years, the one with the shorter span comes first, and then the one that was cataloged first.
- Any source can be logged as searched, even one that isn't a lead, but only once for each inquiry.
- An asker sees a checked source's title, kind and years, and the day that it was checked. Whether the search found something is part of the notes.
- An asker sees who signed each reply, and the title of the source that brought their inquiry back.
- Askers are offered the catalog's subjects as they type. Volunteers are also offered those of unanswered inquiries.
- A reply is refused if the inquiry has changed since the volunteer saw it, as when it has a new lead, another reply, or a find that's new or corrected.
- Escape asks before it discards a reply or notes that are being written. Cancel doesn't.
- An answered inquiry can be sent a further answer. It can't be withdrawn or refiled.
- The asker is emailed a link for each reply, but not for a return. The mail says nothing about the inquiry.
- If a source is corrected or removed, an inquiry that returned for it goes back to waiting, unless it still has a lead or has been searched since. One that returned for a mistaken refiling stays on the desk until it gets a reply.
