# Who Knows What Onstage

A continuity checker for playwrights. List your scenes, who is in each, and the moments when a secret is revealed or acted on. The app charts who knows what, and lists the gaps, where someone acts on what they haven't yet learned. Each scene has a place in the performance and another in story time, and the gaps change as you drag it. Invite a script adviser to leave notes on them, and to see where the audience is ahead.

    stet run --watch    # serves it at http://127.0.0.1:8081
    stet test           # runs the tests, which need Node 22.15 or later, and Chromium
    stet prove          # proves the claims

It needs no settings. Create an account with the code that the server prints in place of an email, and press **Try the sample play**.

NOTES.md has the rules. To read the code, start with share/script.stet, share/knowledge.stet and share/gaps.stet, which the server and the page both use. The server is in src/, where state.stet has what's saved and access.stet says who may do what. The page is in site/.

## What's proved
For every mutation, including any that's added later:
- Only the playwright changes her script, and a play never changes hands.
- Only she invites or removes an adviser, though they can leave. Nobody becomes one without an invitation to their address. Looking up someone's address is only tested.
- Only she and her advisers write notes, each in their own name. A note is never reworded or moved to another scene, and only goes if its author withdraws it or its scene is deleted.

For the functions that work out the answers:
- A character knows a secret just when they hold it from the start, or were present when it was revealed earlier in story time.
- Every gap is found, once, in the order of story time, and there are no false alarms.
- The audience is found to be ahead of a character just when they're in a scene that opens with a secret revealed earlier in the performance, which they don't know.
- A move changes one of the two orders and nothing else, loses no scene, and leaves the others in order. A move in the performance changes no gap.

These take a play's scenes in order. Handing them the right order, without the scenes that are cut, is only tested.

The permission to read a play's script and notes is proved to go to its playwright and her advisers, and nobody else. The compiler checks that only the rules, and the function that shows an invitation's title, can read them without it.

## What's checked on every change
Each scene has one place in each order, a script only mentions its own characters and secrets, whoever acts in a scene is present, and a note's scene exists. A change that would break one of these isn't saved.

## What's only tested
- All that the page shows: the chart, the tables, the reason for each gap, and the gaps in the order of the performance. The tests compare them with answers that were worked out by hand.
- That a mutation saves what it was asked to, and refuses in words.
- That no reply tells an outsider what's in a play, or an adviser who has been invited.
- Screens that are out of date, people acting at once, lost replies, crashes and restarts, and a play that's at every limit.

## Parts of Stet that it leaves
- **MultiSelect**, for who is present. Tick boxes show the whole cast, and who is left out matters as much as who is in.
- **extra/panes**, for the scenes and the gaps. Their widths follow the window, and they stack on a small one.
- **extra/undo**, which keeps versions of a document that the page owns. Here Undo sends the opposite move to the server.

## Accounts
Anyone can join, with a code that's mailed to their address. Staff can invite and disable members at /people. Admins also give roles, and can demote or disable each other. Neither can open anyone's play, though whoever has the server's disk can read them all.

## Putting it online
Stet's pages are experimental.

For a hosting service, run `stet release --verify --target x86_64-linux-gnu` and then `stet deploy docker`, which adds a Dockerfile and out/backup. Ship everything in out/, and give it these settings. `stet doc DEPLOY BACKUPS` has the rest.
- HOST=0.0.0.0 serves other machines, and PORT is 8080 by default. HOSTS lists the names that people call it by, separated by commas, such as notes.example.com or a router's nas.lan or nas.fritz.box. The server refuses any other, apart from an address or a local name such as localhost.
- STET_BEHIND_PROXY=https says that a proxy in front of it handles TLS. With no proxy, as on a local network, set it to `none`. Passwords and cookies then travel unencrypted.
- DATA is the folder that it saves in, which has to be on a disk that lasts. After the first start, set DATA_THERE=1, so that it won't start empty if that disk is missing. Back it up with `out/backup --from FOLDER --to NEW_FOLDER`, and never with cp.
- ADMIN_EMAIL and ADMIN_PASSWORD add an admin. Use an address that's yours, since its mail can reset the password. If no admin can sign in, a new address adds another.
- SMTP is the mail relay's HOST:PORT, and SMTP_LOGIN is user:password@HOST if it needs a login. MAIL_FROM is the sender's address, and SITE_URL is where a mail's links lead.
