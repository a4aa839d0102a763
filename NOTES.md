# Notes

## Rules that must always hold
1. Each resident holds exactly one belief at a time: the last one they were talked into. It can be
   traced, through recorded conversations, to the newspaper, the Gossip or the Clerk.
2. A correction never cancels a version that it doesn't name.
3. The computer never gets more visits in a day than its role allows, and nor do I.
4. A correction never travels by itself. It takes until the next day, and only works on someone who
   trusts its messenger.
5. The story spreads overnight to those with enough trusted friends who believe it, and nobody else.
6. The game never calls it a forewarning when the listener loses a correction, and never says that
   they lose one that they didn't hold.
7. A mistyped or refused command costs me nothing. If one of its visits would be refused, or it
   names more people than there are visits left, none is made.
8. Visits made by one command have just the effect that they'd have had one to a line, with the same
   versions, tellers and messengers, and the same reply from the computer.
9. A refusal never says "Try" of a messenger who would lose the correction if nobody paid another
   visit.
10. A refusal's reason is true of the game as it stands, unless it begins by saying which visits it
    supposes.
11. Nothing that I rehearse reaches the real game unless I keep it. It goes just as if I'd typed
    only my real and kept steps.
12. A rehearsal never lies. If both sides really took its steps, the town would be just as it shows.
13. `back` restores exactly what was there before the step, and never takes back anything real.

## Other rules
The town:
- Stubborn residents may keep a few people out of the story's reach.
- Both sides see everything, including the corrections on the road.

Visits:
- A `tell` can't get anyone to trade a version for a duller one, or to believe the version whose
  correction they hold.
- Someone who has been cured needs their full number of friends to catch another version. Once their
  correction is pushed out, they can fall for the old version again.
- A correction can't name a version that hasn't been invented, but may be sent to a believer in
  another version, in case they change. Several can be on the road to one listener, one for each
  version.
- A name that's typed twice is two visits, so `embellish basil basil` invents two versions.

What the game picks for me:
- With no version, `tell` uses the juiciest that would work. The teller is the first friend in the
  alphabet who believes it.
- With no `via`, `correct` uses the Clerk if they're trusted. Otherwise it uses the first friend in
  the alphabet who would get through if nobody paid another visit, or else, with no warning, the
  first who's willing. A refusal that's about the messenger names that same one.
- `hint` gives the hard level's choice, whatever level the opponent plays at.

Mistakes and refusals:
- A command's first word after the verb is taken for a name. The names end at `via` or at a word
  that doesn't begin with a letter, whether that's a number or a lone `,` or `&`. So
  `tell agnes & basil` is shown the command's form, and `correct olive & jonah 3` is asked for a
  number of geese. So is a `correct` with several words and no number, if its first name is right.
- If a name isn't a resident's, and several words come before any number or `via`, as in
  `tell agnes three`, the answer says how to list names and give a version. Any other unknown name
  is told that nobody has that name.
- A refused command with several names gives the reason for the first visit that can't be made, as
  things would stand after the earlier ones. It says whose visit that is, and that none was made. It
  supposes the earlier visits, in order, unless that visit alone would be refused in the very same
  words. If the visits would run out first, it only says how many are left.

Rehearsals:
- `try` by itself prints nothing but the marked prompt.
- The step in `try STEP` gets its default version or messenger, and any refusal, from the real game,
  even during a rehearsal. If it's mistyped, refused or not a step, any old rehearsal carries on.
- A rehearsed step prints its usual words and bulletins, with no map or day heading.
- Once a rehearsal's votes are in, steps, `moves` and `hint` say so, and `help` is for my real role.
  A mistyped line is explained as a mistake.
- `keep` says that only this turn's steps are kept just when it discards some. A step that was taken
  back doesn't count, and with no steps left `keep` does what `drop` does.

Exit codes:
- A finished game, `quit`, the end of input and `--help` exit with 0, unreadable input with 1, a
  wrong argument with 2, lost output with 101 and a closed pipe with 141.
