# Reviews
The four bugs below have been fixed. So have two of the choices for the owner, which were the silent unticking and the chart's short names. The owner has settled the rest as they are.

## 2027-01-09, of d40bb2d
There are two bugs. Neither loses saved work or shows it to the wrong person.

### What I tried
- **The answers.** On 20 random plays in Chromium, with entrances, exits, asides, whispers and cut scenes, I tried 80 moves of a moment through its form. What was saved, the messages, the gaps, the chart and the audience's table all agreed with a model of my own.
- **Other people.** A move by an adviser, a stranger, an admin and a visitor. Six callers sending 900 moves and cuts at once, and then a restart. No moment was lost or doubled.
- **The page.** Late, repeated and offline requests, Back and a reload with a form open, and another device changing what's being edited, dragged, noted or deleted.
- **Odd names, and the limits.** In a play with 120 full scenes, every screen opens within 1.5 s, and a step of a drag takes about 0.1 s. With 3,900 of the longest notes, a play opens in 5 s and can be deleted.

### Bugs, worst first
**1. A restored scene comes back in the wrong place, if its neighbor was dragged away and back.**
- **Input:** In the sample play, cut The Linen Room. In story time, drag The Slipway down one place, and then drag it back up, without using Undo. Both orders now look just as they did after the cut. Restore The Linen Room.
- **Right answer:** It's 6th in story time again, after The Slipway, and the play has its first three gaps. NOTES.md says that a cut scene "goes back to its old places if it's restored", and every other scene is where it was.
- **What it did:** It's 5th, so Tuesday night comes before Tuesday afternoon. The message is "Restored. That closes 2 gaps.", and Nora's gap in The Slipway is no longer listed, though the playwright never mended it. Nothing says that the order has changed. Dragging up and back down does the same, and in the performance it makes scene 5 come back as scene 4.

**2. A moment's move can say that it closed a gap that's still open.**
- **Input:** In the sample play, with the tab offline, press Move to send Edith's reveal of the mortgage to The Wake. From another device, put The Slipway just before The Wake in story time. Then let the tab reconnect, within a few seconds.
- **Right answer:** "The gaps are as they were." The ticket and NOTES.md have the message say what the move did, and there are three gaps both before and after it.
- **What it did:** It moved the moment, and said "That closes 1 gap." The list of gaps is right.

### For the owner to decide
I saw each of these. NOTES.md allows all but the last, on which it's silent.
- **Unticking someone in Edit scene deletes their entrances and exits, with no warning.** Have Tom exit in The Wake, and then move Edith's reveal there, so that he misses it. Untick him and save, then tick him and save. His exit has gone, so he hears it, and his gap closes unannounced.
- **A gap's notes don't go with its moment.** Move Tom's acting from The Slipway to The Reading. It's still a gap, but the adviser's note is no longer under it. Deleting The Slipway then deletes that note, and the question gives only a count.
- **Moving a moment back isn't an Undo,** since it comes last. If Mr Pryce acts on the mortgage after Edith's reveal, moving that reveal away and back gives him a new gap.
- **A moment arrives after the scene's closing exits.** If everyone leaves at the end of The Wake, no character hears a reveal that's moved there. The message doesn't say so, and the warning is on the other scene's screen and tile.
- **Scenes are offered that will refuse the move.** Edith's reveal is offered The Slipway, and then refused since she isn't in it.
- **Undo in two tabs can leave scenes swapped.** In each tab in turn, drag the first scene down two places. Undo the older move and then the newer, and The Counting House opens the play.
- **Escape throws away a half-written note,** without asking.
- **An adviser can join under the playwright's name,** and their notes are then signed just as hers are.
- **The chart cuts long names short.** On a phone, Antipholus of Syracuse and Antipholus of Ephesus are both "Antipholus …".

## 2027-01-09, of 89dc28a
This looked where the review above didn't, and found two more bugs. Both are small, and neither loses saved work or shows it to the wrong person. The code hasn't changed, so the two above are still open.

### What I tried
- **Accounts.** Joining, resetting and changing a password, a staff invitation, a disabled adviser, and odd addresses. A session that ends with a form open keeps the typing for its owner, and doesn't give it to the next person who signs in.
- **The page, in Chromium.** The audience's search and filters, the chart and a scene's table with 40 characters and 40 secrets, dragging by touch and by the keys, Undo from another play, a cast typed quickly on a slow line, and notes that hold markup or control characters. Widths from 320 to 1,920 pixels, with long names and titles.
- **The store.** Ten kills during 2,400 saves lost and doubled nothing. With its files cut short, changed or missing, the server either refused to start or had the whole play. A second server on the same folder is refused. A note that was sent during an outage stayed in its form, and was saved once.
- **Not tried:** `stet deploy docker` and out/backup, which need tools that this machine hasn't got. `stet release --verify` passed without verifying, for the same reason.

### Bugs, worst first
**1. One extra space gets round the rule against repeated secrets and names, and the two then look the same.**
- **Input:** In the sample play, add the secret "The boatyard is mortgaged", with two spaces after "is". In The Wake, add a moment that reveals it aloud, picking the last secret in the list.
- **Right answer:** The secret is refused with "The play already has that secret." NOTES.md says that no two secrets have the same words, and no two characters the same name.
- **What it did:** It added the secret, and draws it with one space, so nothing tells the two apart. The Wake says that Tom hears "The boatyard is mortgaged", while his later gap on those very words says "Tom never learns it." A second "Mr Pryce" is accepted too, with two spaces or a no-break space, and so is "Tom is Walter’s son" with a curly apostrophe.

**2. An adviser can't read a character's description past its first line.**
- **Input:** Add a character, and under "Who they are" put "The vicar of the parish, who christened Tom and has kept the register locked up ever since". As an adviser, open Cast & secrets.
- **Right answer:** The whole description can be read. It may have 300 characters, and NOTES.md says that an adviser sees all of the play.
- **What it did:** It's cut off with "…" after about 80 characters, even in a window 1,920 pixels wide, and after about 50 on a phone. There's no tooltip, no other screen shows it, and only the playwright can open its form. "Held from the start by" is cut off in the same way, though the chart shows those people.

### For the owner to decide
I saw each of these. NOTES.md allows the first two, and is silent on the others.
- **A character can learn a secret from herself.** Cut The Linen Room, so that nobody tells Nora about Tom. Her gap in The Slipway says that she "only learns it later", in The Reading, where she's the one who tells it. Dragging The Slipway after that "closes 1 gap". The telling is still listed as a gap.
- **Nobody can take down a removed adviser's note.** Its author has lost the play, and the playwright isn't allowed to, short of deleting its scene.
- **A stranger can bury someone's plays under invitations.** One account sent 50, with titles of its choosing, which put her first play four screens down. Each has to be declined by itself, and can be sent again at once.
- **On a phone, a play's screens don't show its title.** Someone who keeps two drafts can't see which she's changing, except by the browser's tab.
