# Reviews

## 2027-01-08, at 33cdaad
No bug found.

Tried, on the built program:
- 1,500 random games (149,000 commands) in both roles and at all levels, against a separate model of
  the rules. They had 22,000 accepted and 25,000 refused commands with several names, rehearsals as
  far as the vote, `back`, `keep`, lost and replacing corrections, and results of 12 and 13. Every
  visit, teller, messenger, bulletin, prompt, map, forecast, list of moves and election chain agreed.
  The computer's visits and the hints were all legal, and no line was over 80 columns.
- README.md's rehearsal, a name typed twice, names in an order that can't work, one name too many,
  two names for the last embellishment, and a `via` who is also a listener.
- Commas, "and", a misplaced number or `via`, capitals, tabs, CR LF, NUL, accents, a huge number, five
  million names after `try` (0.4 s), and the game piped into itself.
- `watch` in towns 1 to 9999 at `easy`, 1 to 150 at `hard` (0.16 s a game), and in town 0 and the
  largest and smallest. The exit codes for a wrong argument, unreadable input, lost output and a
  closed pipe are as NOTES.md says.

For the owner to decide:
- **Should a refusal say that its reason only holds after the command's earlier visits?** NOTES.md
  allows today's wording, but it can read as a false statement about the real game. In
  `gossip --town 8`, type `em b b` and then `em s x`. The answer begins "No more geese will fit in the
  coat." and adds that none of the visits was made. One embellishment is still left, and a player who
  believes that first line may never use it. Likewise, `t a a` on day 1 says "Agnes already believes in
  3 geese", when she doesn't.

I tried both of NOTES.md's open questions too. Such a command is refused with a reason and costs
nothing, so neither can hurt a player.

## 2027-01-08, at 24d33f6
No bug found. This review looked where the one above didn't.

Tried, on the built program:
- 2,000 random sessions of 400 lines, with one name to a command, against builds from before the last
  two tickets (1423672, and 06ebdcb for sessions with no rehearsal). Apart from the help, the output
  was the same, including for `+3`, `03`, tabs and capitals.
- Whether `who` and the refusals tell the truth, in 2,000 more sessions with rehearsals. The friends,
  beliefs and tallies in 18,000 answers to `who`, and the reasons and advice in 120,000 refusals, all
  agreed with the map.
- The computer against a player who only types `end`, in both roles, in towns 1 to 9999 at `easy` and
  `normal` and 1 to 200 at `hard`. It won every game. In 4,200 watched games, it never lost as the
  Clerk when some three cures on the last day would have won.
- A real terminal: Ctrl-D at a prompt, in mid-line and in a rehearsal, Ctrl-C, stopping and resuming,
  the resize signal, an arrow key, pasted lines and non-blocking input. A prompt left for seven
  minutes, and an output pipe that stalled for as long, lost nothing.
- Odd answers to "Who are you?", odd and repeated arguments, closed input, and a file of commands
  with a byte-order mark and no last newline.

For the owner to decide:
- **Should the game warn you when the messenger that it picks or suggests is sure to fail?** In
  `clerk --town 5`, type `correct digby 3` and `end`. On day 2, `correct clara 3 via clerk` says "Clara
  doesn't trust the Clerk. Try Digby.", and `correct clara 3` gives it to Digby with no warning. But
  Digby is bound to catch four geese that night, so the visit is wasted, and `moves` already lists it
  under "gets lost". NOTES.md allows the pick when nobody would get through, but "Try Digby." reads as
  advice that will work. About 1 in 18 of the suggestions in my random sessions was like this.
