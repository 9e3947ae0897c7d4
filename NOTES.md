# Notes

## Rules that must always hold

### Who may see and do what
| Person | Sees | Does |
|-|-|-|
| A play's playwright, who is whoever started it | All of that play | Changes its scenes, moments, entrances, exits, characters and secrets, invites and removes advisers, writes notes, deletes the play |
| One of its advisers | All of that play, but not the addresses that have been invited | Writes notes, withdraws their own, leaves the play |
| Someone who has been invited | Its title and its playwright's name | Accepts or declines |
| Anyone else, including the site's staff and admins | Nothing, not even that it exists | Nothing |

1. Nobody sees or does more than that table says, and a play never changes hands.
2. Nobody becomes an adviser except by accepting an invitation that the playwright made to their own address. It works once.

### Knowing
3. A character knows a secret only by holding it from the start, or by hearing it revealed earlier in story time. An earlier moment of the same scene counts, and a later one doesn't. They hear a reveal just when they're onstage at that moment, and it's aloud, or they tell it, or it's addressed to them.
4. The audience knows a secret just when it has been revealed, aloud or aside, earlier in the performance. It never learns from a whisper, or by seeing someone hold a secret or act on it.
5. A gap is a moment when a character acts on or tells a secret that they don't know. Every gap is listed, once, earliest first, and nothing else is.
6. The audience is ahead of a character in a scene if, at any point from its opening to its end, they're onstage and the audience knows a secret that they don't.

### What's saved
7. Every scene has exactly one place in the performance and one in story time, so no two happen at once.
8. Whoever acts or tells in a scene is present in it, and so is whoever its entrances, exits, asides and whispers name. A script never mentions a character or a secret that it doesn't have.
9. No two moments of a script have the same id, and no id is used again. The same goes for scenes, characters and secrets.
10. Every play has a script, and nothing outlives its play: no script, note, adviser or invitation.
11. A play that any earlier release saved opens as it was, with the same gaps, reasons, chart and audience's table, and with its cut scenes and notes.

### Changing a script
12. A scene's move changes its place in one order, and nothing else. So a move in the performance never opens or closes a gap.
13. A moment that's moved ends up in exactly one scene, just as it was and with its id, and a refused move changes nothing. The gaps, the chart and the audience's table are then what they'd be if she had written it there in the first place. An entrance or an exit never leaves its scene.
14. A restored scene comes after every scene that it followed when it was cut, and before every one that it preceded, in both orders, and the other scenes stay in order. So cutting and restoring leave both orders as they were, if the others are back in their old order, however they got there. Where no place fits, README.md has the rule.
15. Saving a scene never drops anyone from an entrance, an exit, an aside or a whisper unless she has agreed to it. The question names each such person, and says how many. Declining saves nothing, and keeps the form as typed.
16. What a message says of the gaps is what that change itself did to the saved play.

### Notes
17. A note is in its writer's name, and nobody can reword it.
18. A note stays with its scene through any move or cut, even a move of its own moment, and never passes to another moment.
19. A note only goes when its author withdraws it, or its scene or its play is deleted. So it stays when its author leaves or is removed.

## Other rules that a user would notice

### Scenes
- A scene goes by its number in the performance, in every list. It's called a flashback if the audience has already seen a scene that happens later.
- A new scene comes last in both orders.
- A tab offers Undo for its newest move of a scene, for ten seconds. Once that's undone, it offers the one before.
- Undo puts a scene back where it was among the others, cut ones too, and ahead of any that's been added since. If another tab or device has moved them, it takes the first place that leaves the fewest of them on the wrong side of it. So if two of them each undo a move, the older first, those scenes can end up out of their old order.
- A scene that's cut has no number, and counts for nothing in the gaps and the chart. Cutting it again, as from a second device, changes nothing.
- A scene that was cut under a release that didn't keep its orders counts as cut from the places that it had at the upgrade.

### Moments
- A moment comes last in the scene that it's added to or moved to.
- Each reveal and each moment of acting has "Move to another scene". It lists the other scenes by number and title, in the order of the performance. A cut scene isn't offered, but a moment can be moved out of one.
- After that move she stays on her screen, and neither scene's characters change. A message names the scene, and says what that did to the gaps. A moment that's a gap both before and after is neither closed nor opened. There's no Undo.
- The move is refused in words if that scene lacks someone whom the moment names, is full, or has been cut or deleted, or if the moment is no longer where she saw it. A moment that has only been edited since is moved as it now is.

### Entrances, exits, asides and whispers
- Entrances and exits are in a scene's list of moments, and each names one or more of its characters. One can be edited into another, but not into a moment, nor a moment into one.
- A scene's characters are onstage as it opens, except those whose first entrance or exit is an entrance. After that, their latest one counts, even if two in a row are the same.
- Someone who enters in hiding is onstage in every rule, and a plain entrance brings them out.
- Acting or telling while offstage is allowed, and isn't itself a gap. The moment and the scene's tile warn of it.
- A reveal is aloud unless she says otherwise. An aside or a whisper is addressed to any of the scene's characters, or to nobody, and needn't have a teller.
- Each reveal says how it's told, who hears it, and who in the scene misses it, whether or not they already know.

### Gaps, the chart and the audience
- "Earliest first" is by story time. A switch on the list orders it by the performance.
- A reveal that's a gap still teaches whoever hears it, the teller too.
- A gap's reason gives the last earlier reveal that the character missed, even in the same scene, and why. Being offstage comes before its being an aside or a whisper.
- On the chart, "Overhears it" is for first learning a secret while hidden, even by telling it or being told. "Misses it" is for a character who's in a scene where it's revealed, and still doesn't know at its end. The audience never "misses" a whisper, so its mark stays "doesn't know".
- The chart says "not in the scene" of someone who isn't among a scene's characters. "Offstage" is only for someone who is.
- The audience's table has one row for each scene and secret. A row says "until it comes out here" only if everyone in it learns the secret in that scene. If just some do, it names them.
- The table of who knows what as a scene opens covers everyone in the scene, late entrants too. Its "Is ahead" leaves out a lead that begins inside the scene.

### Taking someone out, removing and deleting
- A character can't be taken out of a scene where they act or tell, or be removed while there's any such scene. Nor can a secret be removed while a moment uses it. Cut scenes count.
- Someone who is taken out of a scene drops out of its entrances, exits, asides and whispers, and of any open form for one. An entrance or an exit that's left with nobody goes, and an aside or a whisper stays one.
- Edit scene asks nothing if nobody would be dropped, or if the save is going to be refused because someone who's unticked acts or tells. If another device has added something that she wasn't asked about, the save is refused in words, and the next one asks.
- Removing a character takes them out of every scene, every secret, and any form that still has them ticked. She isn't shown a list of those first, and it can't be undone.
- Only a cut scene can be deleted, and that's refused if it has gained a note since she last looked.
- Deleting a play is refused if it has been renamed or added to since she last looked, or if its notes have changed. Rewording or moving what's in it doesn't count.

### Notes and invitations
- A note can be about a gap or a whole scene. It's still accepted if its gap has just closed, but not if that moment has been removed, moved to another scene, or given to another character or secret.
- A note is marked "Moment moved" while its moment is in another scene, and is under its gap again if she moves it back.
- An invitation sends no email. It waits for whoever signs in with that address, until it's answered or withdrawn. Case doesn't matter, nor how an accented domain is spelled. An address with an accent before the @ can't be invited.
- People's names needn't differ.

### Screens and limits
- Escape closes a form and drops its typing, as Cancel does.
- Cast & secrets, Company, the list of cut scenes and the names on the chart wrap long words, and cut nothing off, at any width from 320 pixels. Each name on the chart stays level with its marks.
- A playwright can have 50 plays. A play can have 40 characters, 40 secrets, 120 scenes, 12 advisers and invitations, and 300 notes from each person. A scene can have 20 moments, and 30 entrances and exits.
