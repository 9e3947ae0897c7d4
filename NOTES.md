# Notes

## Open questions
The brief is silent on these. Each says what the app does today.

- **Is "earliest first" by story time or by the performance?** By story time, since that's what causes a gap. A switch on the list orders it by the performance.
- **Can someone be in a scene and miss what's revealed in it?** No. Everyone in a scene is there for all of it. For an aside, an entrance or an exit, the playwright splits the scene.
- **Can two scenes happen at the same time?** No. She chooses which comes first.
- **Is telling a secret a way of acting on it?** Yes. A character who reveals what they don't know has a gap. Everyone present still learns it, the teller too.
- **Does the audience learn a secret by seeing someone hold it or act on it?** No, only when it's revealed.
- **Is the audience ahead of a character who is offstage?** No. So someone who never comes on again after a reveal is never listed as in the dark, though the chart shows that they don't know. Listing them would add rows to most scenes.
- **Can the playwright remove someone else's note?** No, even one that's abusive, or whose author she has removed and so can't withdraw it. She'd have to delete its scene. Letting her would change rule 14, and let her silence an adviser.
- **Must people's names differ?** No. A stranger can invite someone under a known playwright's name, and again after they decline, and an adviser can sign notes with the same name as the playwright. Showing addresses would settle who is who, but would give them away.
- **Should one account be limited further?** Anyone can join, and can store about 200 MB within the limits below, with no limit on how fast. Each change writes its whole script to disk again. A quota, or joining by invitation only, would stop that.
- **Should Undo be refused once another tab or device has moved a scene?** No, it does its best. So if two of them each undo a move, the older first, those scenes can end up out of their old order.
- **Should she be warned of what else goes?** Escape closes a form and drops its typing, as Cancel does. Removing a character takes them out of their scenes and secrets without listing those. Neither can be undone.

## Rules that must always hold

### Who may see and do what
| Person | Sees | Does |
|-|-|-|
| A play's playwright, who is whoever started it | All of that play | Changes its scenes, moments, characters and secrets, invites and removes advisers, writes notes, deletes the play |
| One of its advisers | All of that play, but not the addresses that have been invited | Writes notes, withdraws their own, leaves the play |
| Someone who has been invited | Its title and its playwright's name | Accepts or declines |
| Anyone else, including the site's staff and admins | Nothing, not even that it exists | Nothing |

1. Only the playwright changes her scenes, or anything else in her script.
2. A play never changes hands.
3. Nobody becomes an adviser except by accepting an invitation that the playwright made to their own address. It works once.
4. Only the playwright removes an adviser, unless they leave.

### Knowing
5. A character knows a secret only by holding it from the start, or by being present when it's revealed earlier in story time. An earlier moment of the same scene counts, and a later one doesn't.
6. The audience knows a secret once it has been revealed earlier in the performance.
7. A gap is a moment when a character acts on or tells a secret that they don't know. Every gap is listed, once, earliest first, and nothing else is.
8. The audience is ahead of a character in a scene if the character is in it, and as it opens the audience knows a secret that the character doesn't.

### Scenes
9. Every scene has exactly one place in the performance and one in story time.
10. A move changes one scene's place in one order, and nothing else. So a move in the performance never opens or closes a gap.
11. Whoever acts or tells in a scene is present in it, and a script never mentions a character or a secret that it doesn't have.

### Notes
12. A note stays with its scene through any move, and nobody can reword it.
13. Only the playwright and her advisers write notes, each in their own name.
14. A note only goes when its author withdraws it, or its scene or its play is deleted.
15. A note never passes to another moment. So no two moments of a script have the same id, a moment stays in its scene, and no id is used again. The same goes for the ids of scenes, characters and secrets.

### Plays
16. Every play has a script, and nothing outlives its play: no script, note, adviser or invitation.

## Other rules that a user would notice
- A scene goes by its number in the performance, in every list. It's called a flashback if the audience has already seen a scene that happens later.
- A new scene comes last in both orders, and a new moment last in its scene.
- A tab offers Undo for its newest move, for ten seconds. Once that's undone, it offers the one before.
- Undo puts a scene back where it was among the others, cut ones too. If another tab or device has changed them since, it takes the first place that leaves the fewest of them on the wrong side of it.
- A scene that's cut has no number, and counts for nothing in the gaps and the chart. It keeps its notes, and goes back to its old places if it's restored.
- Only a cut scene can be deleted. Its notes go with it, so that's refused if one has come since the playwright last looked.
- Deleting a play is refused if it has been renamed or added to since the playwright last looked, or if its notes have changed. Rewording or moving what's in it doesn't count.
- A character or a secret can't be removed while a moment uses it, even in a cut scene. Nor can a character be taken out of a scene where they have a moment.
- A character who is removed leaves every scene and every secret, and any form that still has them ticked.
- No two characters of a play have the same name, and no two secrets the same words, ignoring case.
- A note can be about a gap or a whole scene. It's still accepted if its gap has just closed, but not if that moment has been removed, or given to another character or secret.
- An adviser's notes stay when they leave or are removed.
- An invitation sends no email. It waits for whoever signs in with that address, until it's answered or withdrawn. Case doesn't matter, nor how an accented domain is spelled. An address with an accent before the @ can't be invited.
- A playwright can have 50 plays. A play can have 40 characters, 40 secrets, 120 scenes of 20 moments each, 12 advisers and invitations, and 300 notes from each person.
