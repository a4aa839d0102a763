# Reviews

## 2027-01-08, at 33cdaad
No bug found.

Tried, on the built program:
- 1,500 random games (149,000 commands) in both roles and at all levels, against a separate model of
  the rules. They had 22,000 accepted and 25,000 refused commands with several names, rehearsals as
  far as the vote, `back`, `keep`, lost and replacing corrections, and results of 12 and 13. Every
  visit, teller, messenger, bulletin, prompt, map, forecast, list of moves and election chain agreed.
  The computer's visits and the hints were all legal, and no line was over 80 columns.
- README.md's rehearsal, a name typed twice, names in an order that can't work, one name too many,
  two names for the last embellishment, and a `via` who is also a listener.
- Commas, "and", a misplaced number or `via`, capitals, tabs, CR LF, NUL, accents, a huge number, five
  million names after `try` (0.4 s), and the game piped into itself.
- `watch` in towns 1 to 9999 at `easy`, 1 to 150 at `hard` (0.16 s a game), and in town 0 and the
  largest and smallest. The exit codes for a wrong argument, unreadable input, lost output and a
  closed pipe are as NOTES.md says.

For the owner to decide:
- **Should a refusal say that its reason only holds after the command's earlier visits?** NOTES.md
  allows today's wording, but it can read as a false statement about the real game. In
  `gossip --town 8`, type `em b b` and then `em s x`. The answer begins "No more geese will fit in the
  coat." and adds that none of the visits was made. One embellishment is still left, and a player who
  believes that first line may never use it. Likewise, `t a a` on day 1 says "Agnes already believes in
  3 geese", when she doesn't.

I tried both of NOTES.md's open questions too. Such a command is refused with a reason and costs
nothing, so neither can hurt a player.
