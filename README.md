# Who Knows What Onstage

This is a continuity checker for playwrights. It follows each secret through a play, and finds the *gaps*, where a character acts on something that they haven't yet learned.

You list your scenes, who is in each, and the moments when a secret is revealed or acted on. Each scene has one place in the performance and another in story time, so flashbacks work. The app charts who knows what and lists the gaps, which change as you drag a scene. You can invite a script adviser to leave notes on them, and to see where the audience knows more than a character.

## Try it
1. **Start the server** from this folder. It needs no settings, and saves its plays in data/.

       stet run

2. **Join.** Open http://127.0.0.1:8080 and press **Create an account**. Enter any email address, a name and a password of at least 8 characters, and press **Join**. No mail is sent. Instead the server prints a code, on the line below "Your code to join". Enter that, and press **Join** again.

3. **Open the sample** by pressing **Try the sample play**. Its eight scenes are listed twice, under Performance and under Story time.

4. **Read its three gaps,** which are beside the scenes.

   | Where | The gap | Its reason begins |
   |-|-|-|
   | Scene 4 · The Slipway | Nora acts on “Tom is Walter's son” | Nora only learns it later in story time, in scene 5 (The Linen Room). |
   | Scene 4 · The Slipway | Tom acts on “The boatyard is mortgaged” | Tom never learns it. |
   | Scene 7 · Ashes | Nora reveals “Edith put out the harbor light” | Nora hasn't learned it, so can't tell it. |

5. **Mend the first.** Under Story time, drag The Linen Room up one place, to just above The Slipway. The page says "Moved “The Linen Room”. That closes 1 gap." Nora is now told before she acts, and two gaps are left.

There are other ways to mend a gap. Open a scene to change who is in it, to move a moment to another scene, or to cut the scene. There you can also add entrances and exits, hide an eavesdropper, and make a reveal an aside or a whisper.

## What's proved
`stet prove` shows that each of these holds for every input. The proofs are about what's saved and what's worked out from it, and stop short of the words and pictures on the page. They say nothing about a call that panics, and take Stet's store on trust.

### For every change, including any kind that's added later
- Only the playwright changes her script, and a play never changes hands.
- Only she invites or removes an adviser, though they can leave. Nobody becomes one without an invitation to the address that's found for their account, and it works once.
- Only she and her advisers write notes, and each note is saved as its writer's.
- A note is never reworded or moved to another scene. It only goes if its author withdraws it, or its scene or play is deleted.
- No two characters, secrets, scenes or moments of a script share an id, and no id is used again.
- A moment only passes to another scene just as it was, and an entrance or an exit never does.
- Every play has a script, and every script, adviser and invitation has a play. A note's scene exists.
- Each scene has one place in the performance and one in story time.
- A script only mentions its own characters, secrets and scenes, apart from the orders that it keeps for a cut scene, which may name one that's been deleted. Whoever acts or tells in a scene is present in it, and so is whoever its entrances, exits, asides and whispers name.

Each of those is also checked as a change is saved. The last three, and that no id is shared, are checked on all the rows when a new release starts, since no proof covers what an earlier one saved.

### For who knows what
- The answers follow the two saved orders, and leave out just the scenes that are cut. So do a scene's number, and whether it's a flashback.
- Someone in a scene is onstage unless they have yet to make their entrance, or have left. They hear a reveal just when they're onstage, and it's aloud, or they tell it, or it's addressed to them.
- A character knows a secret just when they hold it from the start, or heard it earlier in story time.
- The audience knows a secret just when it was revealed aloud or aside earlier in the performance, and so never from a whisper.
- Each reveal lists just the characters who hear it and miss it.
- A moment is marked "Offstage" just when whoever acts or tells isn't onstage.
- Every gap is listed, once, and there are no false alarms. They go by their scenes, in story time or the performance as she chooses.
- A gap's reason is true. That covers when the character does learn the secret, if ever, the last earlier reveal that they missed, and why they missed it.
- The audience's table has every scene and secret where the audience is ahead. Each row has just those who are in the dark, which of them learn it there, and the scene where the audience found out.
- Each mark of the chart follows these rules, and so does the table of who knows what as a scene opens. There, "Is ahead" means that the audience already knows, and someone in the scene doesn't.
- In a scene with no entrances, exits, asides or whispers, everyone present and the audience hear every reveal.

### For moving scenes, and moving a moment to another scene
- A scene's move is saved as she sent it. The scene lands where she put it, the others stay in order, and nothing else in the script changes. A move in the performance changes no gap.
- A moment's move is saved as she sent it. The moment leaves its scene and comes last in the other, just as it was, and nothing else in the script changes. No moment is lost or doubled, and a refused move changes nothing.
- After either kind of move, a cut or a restore, the server compares the gaps of the saved script just before that change with those just after.

### For the code that edits a script
- She can move a reveal or an action just when it's still in its scene, and the other scene exists, isn't cut, has fewer than 20 moments, and has everyone whom the moment names.
- Adding a scene is refused only if the play is full. Moving, cutting or restoring one is refused only if a scene that she names has gone.
- Cutting a scene moves nothing, and restoring one moves only that scene. Neither changes what's in any scene, the cast or the secrets.
- A restored scene comes after every scene that it followed in the orders that were kept at its cut, and before every one that it preceded, if any place allows that. That counts the scenes that were in the play both then and now.
- Dragging a moment, an entrance or an exit changes only the order within its scene. It lands where it was sent, and the others stay in order.
- Undo gives back exactly the old order, if the other scenes haven't changed. If they have, and some place is after just those that it used to follow, the scene goes there.
- Someone who is removed, or taken out of a scene, drops out of its entrances, exits, asides and whispers. An entrance or an exit that's left with nobody goes, and the scene's other moments stay as they were, in order.
- Editing a scene never takes out someone who acts or tells there. It drops someone from an entrance, an exit, an aside or a whisper only if the edit came with her agreement to that very loss.

### For who may read
- Permission to read a play's script and notes goes only to its playwright and her advisers, and the compiler checks that no query gets round it. Someone who is invited is given just its title and her name.
- Anyone else who opens a play, or asks who advises on it, is told just what they would be if it didn't exist. It isn't in their list, and asking those things of another play tells them nothing of its script.
- An adviser who opens a play, or asks who advises on it, can't tell who has been invited. Only the playwright is sent the advisers' addresses with that list.

## What's only tested
None of these is proved.

### What the page shows
The tests have answers that were worked out by hand. The board, the chart, the audience's table and a scene's screen are also compared with a plain model, on a dozen plays that are rewritten at random.
- The screens draw the right names and sentences, and the example above runs as shown.
- A reveal lists the audience on the right side, a scene's tile warns of someone who's offstage, one scene's gaps are in order, and no row of the audience's table is repeated.
- A message counts the gaps that were closed and opened, and words that correctly.
- A note shows its writer's name, and is under the right gap.
- A screen says the same of a move before it's saved as after.
- No list cuts its words off, nor the chart a name, in windows from 320 pixels wide.

### Changing a script
- The page sends the move that was dragged, and gives Undo the right orders, newest move first.
- A moment is offered the right scenes, the page sends the one that she picked, and the play is then the one that typing the moment in again would give.
- A cut keeps the right orders. So cutting and restoring leave both orders as they were, through any run of cuts, restores, new scenes, and drags that are put back.
- Where no place fits, Undo and restoring each choose by their own rule.
- Edit scene asks before anyone is dropped, and its question names and counts them.
- The changes other than the two moves are given what she asked for, and their results are saved. A fair request is accepted, any other is refused in words, and the limits and the rule against repeated names are kept.
- Deleting a play or a scene is refused if it has been added to since she looked.

### People and privacy
- The right address is found for an account, and two spellings of one mailbox count as the same.
- The invitations that someone is shown are their own.
- No other reply, such as the reply to a change, tells an outsider what's in a play or what a member's address is, or tells an adviser who has been invited. Nothing checks what the time that a reply takes gives away.
- Only staff can set someone else's name. That's also checked on every change.

### Old plays and bad days
- Plays that three earlier releases saved open as they did, with their notes, cut scenes and look-alike names. The oldest is from before there were entrances and asides.
- The app copes with screens that are out of date, people acting at once, lost replies, crashes, restarts, and a play that's at every limit.

## The fine print
NOTES.md has the rest of the rules, and the limits on a play's size.

### Restoring a cut scene
In each order, a restored scene comes after every scene that it followed when it was cut, and before every one that it preceded. **Where no place allows that, it takes one that leaves the fewest of those scenes on the wrong side of it.** A scene that's been added since may be on either side. Between places that are equally good, it keeps to its old side of the other scenes that are or were cut, and then moves as little as it can.

### Repeated names and secrets
A character can't be given another's name, or be called "The audience", and a secret can't be given another's words. Case doesn't count, nor do spaces at either end. Any run of spaces, of any kind, counts as one space, and curly apostrophes and quotation marks count as straight ones. **Other look-alikes aren't caught,** such as a Cyrillic "о" for a Latin one, or a dash for a hyphen. A name or a secret is only checked when it's new or its words change, so a play that already has repeats keeps them.

## Accounts
Anyone can join, with a code that's mailed to their address. Staff can invite and disable members at /people. Admins also give roles, and can demote or disable each other. Neither can open anyone's play, though whoever has the server's disk can read them all.

## Putting it online
Stet's pages are experimental.

**Anyone who can reach the site can join, and one account can store about 250 MB.** That's 50 plays of 5 MB each, at every limit, and the server keeps them all in memory as well as on disk. Each play of someone else's that they advise on can take another 1.5 MB of their notes. Nothing limits how many accounts there are, or how fast they write, and each change writes its whole script to disk again. To have staff invite everyone instead, set `anyone_may_join` to false in share/joining.stet before you build.

Take a backup before you upgrade. An earlier release's plays open as they are, but it may not start again on data that this one has written.

For a hosting service, run `stet release --verify --target x86_64-linux-gnu` and then `stet deploy docker`, which adds a Dockerfile and out/backup. Ship everything in out/, and give it these settings. `stet doc DEPLOY BACKUPS` has the rest.
- HOST=0.0.0.0 serves other machines, and PORT is 8080 by default. HOSTS lists the names that people call it by, separated by commas, such as notes.example.com or a router's nas.lan or nas.fritz.box. The server refuses any other, apart from an address or a local name such as localhost.
- STET_BEHIND_PROXY=https says that a proxy in front of it handles TLS. With no proxy, as on a local network, set it to `none`. Passwords and cookies then travel unencrypted.
- DATA is the folder that it saves in, which has to be on a disk that lasts. After the first start, set DATA_THERE=1, so that it won't start empty if that disk is missing. Back it up with `out/backup --from FOLDER --to NEW_FOLDER`, and never with cp.
- ADMIN_EMAIL and ADMIN_PASSWORD add an admin. Use an address that's yours, since its mail can reset the password. If no admin can sign in, a new address adds another.
- SMTP is the mail relay's HOST:PORT, and SMTP_LOGIN is user:password@HOST if it needs a login. MAIL_FROM is the sender's address, and SITE_URL is where a mail's links lead.

## Working on it
    stet run --watch    # serves it at http://127.0.0.1:8081, and follows your edits
    stet test           # runs the tests, which need Node 22.15 or later, and Chromium
    stet prove          # proves the claims
    stet build && slow/every_scene_staged.sh  # fills a play with entrances and exits

To read the code, start with share/script.stet, share/stage.stet, share/knowledge.stet and share/gaps.stet, which the server and the page both use. share/brief.stet has the main rule of SPEC.md, as the proofs use it. The server is in src/, where state.stet has what's saved and access.stet says who may do what. The page is in site/. AGENTS.md has the habits to keep, and says where the tests are.

### Parts of Stet that it leaves
- **MultiSelect**, for who is present, who enters or exits, and who an aside is to. Tick boxes show the whole cast, and who is left out matters as much as who is in.
- **SearchableSelect** and **menus**, for the scene that a moment is moved to. She picks it by its place in the performance, which a plain select shows, and the form stays open to say why a move is refused.
- **extra/panes**, for the scenes and the gaps. Their widths follow the window, and they stack on a small one.
- **extra/undo**, which keeps versions of a document that the page owns. Here Undo sends the server a move that puts the scene back.
