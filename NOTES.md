# Notes

## Open questions
- **Who is a friend?** The spec doesn't say. Here, friends are the members of one club, and nothing
  crosses from one club to another, not even a published world. So a leader sees every world that an
  edit could spoil.
- **May an edit spoil the editor's own published world?** The spec protects only someone else's.
  Here the edit is saved, that world is unpublished in the same step, and the reply says so.
- **May a leader overrule a refused edit?** The spec says "never", so no. A leader can unpublish the
  worlds that are in the way, and the child can then send the edit again.

## Rules that must always hold
1. My world is published only with a walkthrough that collects everything before it's needed.
2. Each star counts once, however many paths reach it.
3. A friend's edit to a shared room never makes my published world impossible to finish.
4. I'm never told that my world can't be finished when it can, and a hint tells me the truth.
5. My club leader sees exactly the published worlds that an edit would spoil.
6. Only I change my rooms and drafts, and nobody outside my club sees anything of mine.
