# Notes

## Rules that must always hold
A *lead* is a source that covers an inquiry's subject, shares at least one of its years, and hasn't been searched for that inquiry. A source *covers* its own subjects, their other names in the index, and every entry below them there, but none above or beside them. An inquiry is *waiting* from a report that nothing turned up until it returns, is answered or is withdrawn. A *message* is what an asker adds to an inquiry after its question.

### Who may see and do what
- A **visitor** can only join, sign in or reset a password.
- An **asker** sends inquiries, and adds messages to their own or withdraws them. They see all of their own inquiries, the replies, and exactly the sources that were checked for each.
- An asker sends at most 50 inquiries in any 24 hours, counting those they withdraw. A volunteer has no limit.
- An asker never sees a volunteer's notes, or anything of another person's inquiry, including what was searched for it. They never learn what a search found, except from a reply. They can't see or change the index, or see whether a message has been read.
- A **volunteer** sees every inquiry and note, even on an inquiry of their own. Only volunteers catalog sources, keep the index, log searches, refile inquiries, reply and mark messages as read. They can also invite and disable askers.
- Only the volunteer who logged a search, or an admin, can change its notes or strike it out.
- An **admin** is a volunteer who also gives out roles.
- No invitation can be accepted once its sender has been disabled or demoted. Its sender is whoever last sent it or set its role. It's withdrawn at once, and restoring them doesn't restore it. README.md has the exception for old invitations.

### Inquiries
- An inquiry begins on the desk, and becomes answered or waiting only with a reply that says so. The exception is one that has returned, which may be put back to wait, but never while it has a lead.
- Each move and each refiling is added to the inquiry's history, and no step there is without its effect. Its question, and what's already in its history, never change.
- No visible character of a subject is lost in saving it. Subjects match by the names that people see, so a saved key is always its name's.
- A waiting inquiry returns to the desk only if it has a lead.
- A waiting inquiry that gains a lead returns at once, whether a source was added or corrected, a search was struck out, the inquiry was refiled, the index changed, or an upgrade made two spellings the same.
- A withdrawn inquiry never returns, and never changes again. Only its asker can withdraw it.
- An answered inquiry stays answered.
- An inquiry is never deleted, or put in another person's name.
- An inquiry's leads are all listed, with the most shared years first.
- A source that has been searched stays in the catalog, and each search has its notes.

### Messages
- A message is never changed or lost, and only that inquiry's asker can send one.
- An inquiry takes ten at most, and none once it's answered or withdrawn.
- No message goes unnoticed. Each one flags its inquiry until a volunteer replies or marks it as read, or the asker withdraws it. While it's flagged, a volunteer who opens the desk can see so, and go to it.
- No reply clears the flag of a message that its dialog didn't show.

### The subject index
- No name belongs to two entries.
- No entry is part of itself, however indirectly, or of one that's gone. There are at most three levels.
- The index never rewords a source or an inquiry, or moves one that's answered or withdrawn.

## Other rules that a user would notice

### Subjects and years
- A span includes both of its years, and can't end in the future.
- An inquiry has one subject, and a source has 1 to 50. A comma doesn't end one, so "4, Mill Lane" is a single subject. One that's still in its field is saved with the source.
- Two subjects are the same if they have the same words. So "Mill House" isn't "Millhouse", "W.I." isn't "WI", and "Smithy" isn't "Forge", unless they're names of one entry in the index.
  - Matching overlooks capitals, "&" for "and", a leading "the", and the apostrophes `' ‘ ’ ´`, the backtick and U+02BC.
  - It also overlooks the invisible marks of pasted text, such as a soft hyphen or U+061C, which are dropped from a subject as it's saved.
  - These all just part two words: spaces, parentheses, `. , ; : ? !`, the double quotes `" “ ” „ ‟ « »`, and the hyphens and dashes `-`, U+2010 to U+2015 and U+2212.
- Askers are offered the catalog's subjects as they type. Volunteers are also offered the index's names, and the subjects of unanswered inquiries. A subject is offered if it contains what's typed or is part of it, overlooking accents and all that matching overlooks.

### The desk
- The desk lists returned inquiries first, and then the oldest. Its search looks for each word in an inquiry's subject, years, asker, whole question and messages.
- An unanswered inquiry is marked once a search has found something. A notice in the first tray counts those that are waiting, and links to each, the oldest first.
- A message's flag reads "Asker wrote again". A notice above every tray links to each flagged inquiry, whatever its page or the search, with the longest unread first. Neither notice shows when it's empty.

### Leads and searches
- Of leads that share as many years, one on the inquiry's own subject comes first, under any of its names, then one a level up, and then two. After that the shorter span comes first, and then the one that was cataloged first. A source is listed once, at its nearest.
- A lead that matches only through the index shows volunteers which of its subjects matched, on the inquiry and on the source. That's its nearest, or the first of several as near.
- Any source can be logged as searched, even one that isn't a lead, but only once for each inquiry.
- "Log another source" shows each source's title, years, place and first three subjects. It looks for each typed word in the title, years, place and all of the subjects, overlooking accents and all that matching overlooks. It offers 50 at most, and says so if more match. Those that have the words whole come first, and then the newest.
- A search counts until it's struck out, even after a refiling, whose dialog warns how many will. While the subject or years differ from when it was logged, volunteers see what it was made for: on the inquiry, on the source and in the answer dialog. A respelling is no difference, and nor is another name of the subject's entry in the index as it is now.
- An asker sees only a checked source's title, kind and years, and the day that it was checked.

### Replies and messages
- "Nothing turned up" may be sent with leads unsearched, after a warning. Those leads never bring the inquiry back by themselves, but a volunteer or a message can.
- A waiting inquiry can be sent another such report only if it has had a message since its last reply, even one that's been marked as read.
- An answered inquiry can be sent a further answer. It can't be withdrawn or refiled.
- A reply is refused if the inquiry has changed since the volunteer saw it, as when it has a new lead, another reply, a message, or a find that's new or corrected.
- Both reply dialogs show and count the messages since the last reply or marking as read, oldest first, with the newest in view. One that comes while the dialog is open is added, and stops the first Send. Each stays until the dialog closes, even if someone else marks it as read.
- An asker sees who signed each reply, and is emailed a link to it, unless they're disabled. The mail says nothing about the inquiry. Nothing else that happens to an inquiry sends mail.
- A message has up to 2,000 characters and isn't blank. It's dated, and goes at the end of the correspondence.
- Marking an inquiry as read clears its flag for all volunteers. It's refused if a message has come since the volunteer saw the inquiry, but not because someone else has marked it.
- Escape asks before it discards a reply, a message or notes that are being written. Cancel doesn't.

### Returning and being put back
- A return's history names the best new lead, or the best of all if a message or a volunteer brought it back. The asker sees that title too.
- A change to the index counts only by the difference between before and after it, so a lead isn't new for matching in another way. The forms for an entry and for a source show beforehand which inquiries would return.
- A returned inquiry is put back to wait when a change to the catalog or the index, or a refiling, takes its last lead, unless it has been searched since it returned. For a source, it's enough that it stops matching and no lead is left. The history says whether a refiling did it.

### The subject index
- An entry has a heading and up to 20 other names, each under the rules for a subject's name. A name that's repeated is kept once, in its first spelling, and doesn't count toward the 20.
- A change is refused, with its reason, if it would break one of the index's rules above, or if someone else has changed that entry meanwhile.
- The Subjects screen's search looks for each word in an entry's names, and shows what's found under the entries that it's part of.
- That screen also lists, alphabetically, the subjects of sources and unanswered inquiries that are in no entry, with how many there are of each.
- Wanted has one line for all of an entry's names, under its heading. Each of its parts has a line of its own.
