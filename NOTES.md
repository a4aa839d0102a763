# Notes

## Open questions
- SPEC.md says that people believe whatever enough trusted friends believe, and also that a
  correction must be carried. Does a correction spread once enough friends hold it? Here it never
  does. Each friend who holds it only cancels out one friend who believes that version.
- SPEC.md doesn't say who wins. Here everyone who believes any version votes against the mayor,
  everyone else votes for her, and the majority decides.

## Rules that must always hold
1. Each resident holds exactly one belief at a time: the last one they were talked into.
2. Whatever a resident has been talked into can be traced, through recorded conversations, to the
   newspaper, the Gossip or the Clerk.
3. A correction never cancels a version that it doesn't name.
4. The computer never gets more visits in a day than its role allows, and nor do I.
5. A correction never travels by itself. It takes until the next day, and only works on someone who
   trusts its messenger.
6. The story spreads overnight to those with enough trusted friends who believe it, and nobody else.
7. A mistyped or refused command costs me nothing.
