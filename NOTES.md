# Notes

## Open questions
1. Should a lone `,` or `&` between names get the advice on listing names? A later word that doesn't
   begin with a letter is read as the version. So `correct olive & jonah 3` is asked for a number of
   geese, and `tell agnes & basil` is shown the command's form. Neither says that nobody has that
   name, so for now they keep those answers.

## Rules that must always hold
1. Each resident holds exactly one belief at a time: the last one they were talked into.
2. Whatever a resident has been talked into can be traced, through recorded conversations, to the
   newspaper, the Gossip or the Clerk.
3. A correction never cancels a version that it doesn't name.
4. The computer never gets more visits in a day than its role allows, and nor do I.
5. A correction never travels by itself. It takes until the next day, and only works on someone who
   trusts its messenger.
6. The story spreads overnight to those with enough trusted friends who believe it, and nobody else.
7. A mistyped or refused command costs me nothing.
8. The game never calls it a forewarning when the listener loses a correction, and never says that
   they lose one that they didn't hold.
9. Nothing that I rehearse reaches the real game unless I keep it. It goes just as if I'd typed only
   my real and kept steps.
10. A rehearsal never lies. If both sides really took its steps, the town would be just as it shows.
11. `back` restores exactly what was there before the step, and never takes back anything real.
12. Visits made by one command have just the effect that they'd have had one to a line, with the same
    versions, tellers and messengers, and the same reply from the computer.
13. If one of a command's visits would be refused, or it names more people than there are visits
    left, none is made.
14. A refusal never says "Try" of a messenger who would lose the correction if nobody paid another
    visit.
15. A refusal's reason is true of the game as it stands, unless it begins by saying which visits it
    supposes.

## Other rules
- Everyone starts out unconvinced, which needs no source, except three who read the Bugle.
- A town is drawn again if stubborn residents would keep the story from ever reaching a majority. A
  few may still be out of its reach.
- Friendship is mutual, and both sides see everything, including the corrections on the road.
- A day runs: the Gossip's visits, yesterday's corrections, the Clerk's visits, the night. The last
  day's corrections arrive before the vote, and the Gossip can't answer them.
- A turn ends when its visits are spent. Unused visits aren't saved up.
- Nobody trades a version for a duller one, or believes the version whose correction they hold.
- One belief at a time goes for corrections too. A new correction or a new version displaces the old
  correction, and its holder can then fall for the old version again.
- Someone who has been cured needs their full number of friends to catch another version.
- A correction "forewarns" only a listener who holds nothing. It "replaces" another when it gets
  through to someone who holds a different version's correction as it arrives. That includes one
  from earlier the same noon, but not one that they've lost by then.
- A correction can't name a version that hasn't been invented. It may be sent to a believer in
  another version, in case they change.
- Several corrections can be on the road to one listener, but only one for each version.
- Someone whose mind is changed in the night still passes on, that night, what they believed at dusk.
- Corrections arrive in the order sent, and one is lost if its messenger no longer holds it by then.
- With no version, `tell` uses the juiciest that would work. The teller is the first friend in the
  alphabet who believes it.
- With no `via`, `correct` uses the Clerk if they're trusted. Otherwise it uses the first friend in
  the alphabet who would get through if nobody paid another visit, or else the first who's willing.
- A refusal that's about the messenger names the one whom `correct` would pick. If the correction
  would get lost with them, it says so. Sending it anyway brings no warning.
- A refused command with several names gives the reason for the first visit that can't be made, as
  things would stand after the earlier ones. It says whose visit that is, and that none was made. It
  begins "Suppose you had just visited", with the earlier names in order, unless that visit alone
  would be refused in the very same words. If the visits would run out first, it only says how many
  are left.
- A name that's typed twice is two visits, so `embellish basil basil` invents two versions.
- The names end at a number or `via`. If there are several words before that, and the command is
  turned down because one isn't a resident, as `tell agnes three` is, the answer says how to list
  names and give a version. Any other unknown name is told that nobody has that name.
- Thirteen believers, in any mix of versions, unseat the mayor.
- `easy` looks no further than the next noon, so as the Gossip it never looks at a night. That's its
  handicap.
- `hint` gives the hard level's choice, whatever level the opponent plays at.
- `try` by itself prints nothing but the marked prompt.
- The step in `try STEP` gets its default version or messenger, and any refusal, from the real game,
  even during a rehearsal. If it's mistyped, refused or not a step, any old rehearsal carries on.
- A rehearsed step prints its usual words and bulletins, with no map or day heading.
- Once a rehearsal's votes are in, steps, `moves` and `hint` say so, and `help` is for my real role.
  A mistyped line still gets its usual explanation.
- `keep` says that only this turn's steps are kept just when it discards some. A step that was taken
  back doesn't count, and with no steps left `keep` does what `drop` does.
- A finished game, `quit` and the end of input exit with 0, unreadable input with 1, a wrong
  argument with 2, lost output with 101 and a closed pipe with 141. Nothing is saved.
